// Turns a drawing and its cuts left to right. The marks stay ordinary ones, so that a link can
// carry them.
import ./cloth { Point, Stroke, picture_width, rail_width }
import ./cuts { Cut, still_crossed }
import ./drawing { Drawing, Mark, is_on_cloth, usual_fish_reach }

// How many threads to the left of its true mirror image a mark is put.
type Nudge = Int where 0 <= it <= 1

// No mark is lost, and each but a fish is there in mirror image. With no fish, there's nothing
// else.
pub spec fn is_flip_of(turned: [Mark], marks: [Mark]) -> Bool {
  turned.size >= marks.size
    and marks.all(mark => mark.shape == :fish or turned.any(it => is_mirror_of(it, mark)))
    and if marks.all(mark => mark.shape != :fish) {
      turned.size == marks.size and every i, mark in marks { is_mirror_of(turned[i], mark) }
    }
}

spec fn is_mirror_of(turned: Mark, mark: Mark) -> Bool {
  turned.shape == mark.shape
    and turned.ink == mark.ink
    and turned.points.size == mark.points.size
    and every i, point in mark.points {
      turned.points[i].y == point.y and (turned.points[i].x - (2400 - point.x)).abs() <= 1
    }
}

// Where the cuts go, whether or not a line crosses there.
pub fn flipped_cuts(cuts: [Cut]) -> List<Cut> {
  claim result.size == cuts.size and every i, cut in cuts {
    result[cuts.size - 1 - i] == Cut { crease: 24 - cut.crease, depth: cut.depth }
  }

  claim result.sum(cut => cut.depth) == cuts.sum(cut => cut.depth)

  cuts.reversed().map(cut => Cut { ..cut, crease: rail_width - cut.crease })
}

// It's none if it would need too much ink. `cuts` are those that it should have lines for.
pub fn flipped(drawing: Drawing, cuts: [Cut]) -> Drawing? {
  claim if result is some(turned) { is_flip_of(turned.marks, drawing.marks) }
  claim (result is none) == (Drawing.of(flipped_marks(drawing.marks, 0)) is none)

  exact = try Drawing.of(flipped_marks(drawing.marks, 0))
  kept = still_crossed(cuts, exact).size
  if kept == cuts.size { return exact }

  // A line that ends on a crease crosses it from the left, but not from the right. So its mirror
  // image has to go a thread further to keep a cut there.
  nudged = Drawing.of(flipped_marks(drawing.marks, 1)) else return exact
  if still_crossed(cuts, nudged).size > kept { nudged } else { exact }
}

fn flipped_marks(marks: [Mark], nudge: Nudge) -> List<Mark> {
  claim is_flip_of(result, marks)

  marks.flat_map(mark => flipped_mark(mark, nudge))
}

fn flipped_mark(mark: Mark, nudge: Nudge) -> List<Mark> {
  claim result.size >= 1
  claim mark.shape == :fish or (result.size == 1 and is_mirror_of(result[0], mark))

  turned = mirrored(mark, nudge)
  if mark.shape != :fish { return [turned] }
  if not mark.is_click() { return [as_clicked(turned) else turned] }

  // A click always stamps a fish that faces right, so this one has to be dragged to its nose.
  nose = nose_of(turned, -1)
  if is_on_cloth(nose) { return [Mark { ..turned, points: turned.points + [nose] }] }

  // No drag can end off the cloth, and a shorter one would make a smaller fish.
  mark.strokes().map(stroke => mirrored(traced(stroke), nudge))
}

// A mark that reaches the right edge has no room to be nudged.
fn mirrored(mark: Mark, nudge: Nudge) -> Mark {
  claim never panics
  claim is_mirror_of(result, mark)

  has_room = mark.points.all(point => is_on_cloth(Point { ..point, x: point.x + nudge }))
  width = if has_room { picture_width - nudge } else { picture_width }
  Mark { ..mark, points: mark.points.map(point => Point { ..point, x: width - point.x }) }
}

// Where the nose is on a fish of the usual size. `way` is 1 if it faces right, and -1 if left.
fn nose_of(fish: Mark, way: Int) -> Point {
  middle = fish.points[0]
  Point { ..middle, x: middle.x + way * usual_fish_reach }
}

// A clicked fish that's flipped back doesn't need its drag, and so gets its old link again.
fn as_clicked(fish: Mark) -> Mark? {
  if fish.points.size < 2 or fish.points.last() != nose_of(fish, 1) { return none }
  clicked = Mark { ..fish, points: fish.points[..fish.points.size - 1] }
  if clicked.is_click() { clicked } else { none }
}

// A pen line that draws a stroke. Each point is given twice, so that its corners aren't rounded.
fn traced(stroke: Stroke) -> Mark {
  Mark { shape: :line, ink: stroke.ink, points: stroke.points.flat_map(point => [point, point]) }
}
