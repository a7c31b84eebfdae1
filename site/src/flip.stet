// Turns a drawing left to right. It stays a drawing of ordinary marks, so that a link can carry it.
import ./cloth { Point, Stroke }
import ./disguise { rail_width }
import ./drawing { Drawing, Mark, is_on_cloth, usual_fish_reach }

const cloth_width = rail_width * cloth.column_width

// It's none if it would need too much ink.
pub fn flipped(drawing: Drawing) -> Drawing? {
  Drawing.of(drawing.marks.flat_map(mark => flipped_mark(mark)))
}

fn flipped_mark(mark: Mark) -> List<Mark> {
  turned = mirrored(mark)
  if mark.shape != :fish { return [turned] }
  if not mark.is_click() { return [as_clicked(turned) else turned] }

  // A click always stamps a fish that faces right, so this one has to be dragged to its nose.
  nose = nose_of(turned, -1)
  if is_on_cloth(nose) { return [Mark { ..turned, points: turned.points + [nose] }] }

  // No drag can end off the cloth, and a shorter one would make a smaller fish.
  mark.strokes().map(stroke => mirrored(traced(stroke)))
}

fn mirrored(mark: Mark) -> Mark {
  Mark { ..mark, points: mark.points.map(point => Point { ..point, x: cloth_width - point.x }) }
}

// Where the nose is on a fish of the usual size. `way` is 1 if it faces right, and -1 if left.
fn nose_of(fish: Mark, way: Int) -> Point {
  middle = fish.points[0]
  Point { ..middle, x: middle.x + way * usual_fish_reach }
}

// A clicked fish that's flipped back doesn't need its drag, and so gets its old link again.
fn as_clicked(fish: Mark) -> Mark? {
  if fish.points.size < 2 or fish.points.last() != nose_of(fish, 1) { return none }
  clicked = Mark { ..fish, points: fish.points[..fish.points.size - 1] }
  if clicked.is_click() { clicked } else { none }
}

// A pen line that draws a stroke. Each point is given twice, so that its corners aren't rounded.
fn traced(stroke: Stroke) -> Mark {
  Mark { shape: :line, ink: stroke.ink, points: stroke.points.flat_map(point => [point, point]) }
}
