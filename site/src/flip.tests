import ./curves
import ./cuts { broken_limit }
import ./disguise { PleatCount }
import ./drawing
import ./helpers { Presses, cuts_at, drawing_of, drawn, flipped_wedge, inky, mark_of, wedge }
import ./secret { Secret }
import ./sketch { Sketch }
import ./vector { Vector }

fn flip(drawing: Drawing) -> Drawing { flipped(drawing, []) else panic("it needs too much ink") }

// Whether each stroke, seen in a mirror, lies along its partner. A point may be rounded the other
// way in both x and y, which is a little over a thread.
fn lies_along(strokes: [Stroke], partners: [Stroke]) -> Bool {
  strokes.size == partners.size and every i, stroke in strokes {
    path = partners[i].path()
    stroke.ink == partners[i].ink and stroke.path().all(spot => {
      curves.passes_near(path, Vector { x: 2400.0 - spot.x, y: spot.y }, 1.5)
    })
  }
}

// This goes by what's drawn, and not by the marks.
fn are_mirror_images(a: Drawing, b: Drawing) -> Bool {
  lies_along(a.picture(), b.picture()) and lies_along(b.picture(), a.picture())
}

test "the wedge points the other way" { expect flip(wedge()) == flipped_wedge() }

test "whatever the pen and the fish draw is seen in a mirror" (presses: Presses) {
  set_time_limit(120s)
  drawing = drawing_of(drawn(presses).marks.filter(mark => mark.shape is :line | :fish))
  expect are_mirror_images(drawing, flip(drawing))
}

test "seaweed and bubbles are stamped again, from and to the mirrored points" (presses: Presses) {
  before = drawn(presses).marks.filter(mark => mark.shape is :seaweed | :bubble)
  after = flip(drawing_of(before)).marks
  expect after.map(mark => (mark.shape, mark.ink, mark.points.map(it => (2400 - it.x, it.y))))
    == before.map(mark => (mark.shape, mark.ink, mark.points.map(it => (it.x, it.y))))
}

test "a flipped drawing fits in the first form of link" (presses: Presses) {
  secret = Secret { drawing: flip(drawn(presses)) }
  expect secret.code().starts_with("AB") and Secret.from_code(secret.code()) == secret
}

test "a clicked fish faces the other way, and a second flip gives back the same mark" {
  (x, slip) = (each(10, 600, 1200, 2265), each(0, 1, 44, 45))
  points: List<(Int, Int)> = if slip == 0 { [(x, 1000)] } else { [(x, 1000), (x + slip, 1000)] }
  fish = drawing_of([mark_of(:fish, :coral, points)])
  expect are_mirror_images(fish, flip(fish)) and flip(fish).marks.size == 1
  expect flip(flip(fish)) == fish
}

test "a clicked fish whose nose is over the edge keeps its size, its place and its color" {
  fish = drawing_of([mark_of(:fish, :coral, [(each(2266, 2300, 2346, 2390), each(10, 1000))])])
  expect are_mirror_images(fish, flip(fish)) and flip(fish).picture()[0].is_loop()
  expect are_mirror_images(flip(fish), flip(flip(fish)))
}

// A dot takes 30 threads of ink, and so does the drag that turns a clicked fish.
test "a flip that needs more ink than there is leaves out no mark, but gives no drawing" {
  fish = mark_of(:fish, :coral, [(600, 1000)])
  most_dots = List
      .filled_by(79, dots => dots)
      .count(dots => { Drawing.of(inky(dots).marks + [fish]) is not none })
    - 1
  expect flipped(drawing_of(inky(most_dots).marks + [fish]), []) is none
  expect flip(drawing_of(inky(most_dots - 1).marks + [fish])).marks.size == 81 + most_dots
}

fn flipped_sketch(drawing: Drawing, cuts: [Cut]) -> Sketch {
  expect cuts.is_empty() or broken_limit(cuts, drawing.picture()) is none
  var sketch = Sketch(drawing, hand_cuts: cuts.list())
  expect sketch.flip()
  sketch
}

test "cuts by hand follow the picture, and keep their depths" {
  sketch = flipped_sketch(wedge(), cuts_at([(5, 2), (12, 4), (18, 3)]))
  expect sketch.drawing() == flip(wedge())
  expect sketch.hand_cuts() == cuts_at([(6, 3), (12, 4), (19, 2)])
}

test "a cut keeps a line that ends right on its crease, however often it's flipped" {
  cuts = cuts_at([(6, 3), (9, 4)])
  edge = mark_of(:line, :coral, [(2210, 50), (2390, 50)])
  drawing = drawing_of([
    edge,
    each(
      mark_of(:line, :coral, [(599, 300), (900, 300)]),
      mark_of(:line, :coral, [(10, 300), (900, 300)]),
      mark_of(:bubble, :coral, [(700, 1000), (900, 1000)]),
      mark_of(:fish, :coral, [(700, 1000), (900, 1000)]),
    ),
  ])
  var sketch = flipped_sketch(drawing, cuts)
  expect sketch.hand_cuts() == cuts_at([(15, 4), (18, 3)])
  expect sketch.drawing().marks.map(mark => mark.points[mark.points.size - 1].x) == [10, 1499]
  once = copy sketch.drawing()
  expect sketch.flip() and sketch.hand_cuts() == cuts
  expect sketch.flip() and sketch.drawing() == once
}

test "a cut keeps a clicked fish whose nose is right on its crease" {
  (x, crease) = each((575, 7), (2175, 23))
  fish = drawing_of([mark_of(:fish, :coral, [(x, 1000)])])
  sketch = flipped_sketch(fish, cuts_at([(crease, 2)]))
  expect sketch.hand_cuts() == cuts_at([(24 - crease, 2)])
    and are_mirror_images(fish, sketch.drawing())
}

// Whether anything but seaweed goes over a crease, and doesn't just reach it.
fn is_plainly_crossed(drawing: Drawing, crease: Int) -> Bool {
  strokes = drawing.marks.filter(mark => mark.shape != :seaweed).flat_map(mark => mark.strokes())
  strokes.any(stroke => {
    stroke.points.any(it => it.x < 100 * crease) and stroke.points.any(it => it.x > 100 * crease)
  })
}

test "whatever is drawn and cut, a flip makes a link that opens, and Undo takes it back" (
  presses: Presses,
  count: PleatCount,
) {
  set_time_limit(120s)
  drawing = drawn(presses)
  cuts = disguise.page_cuts(drawing.picture(), count, 0)
  var sketch = flipped_sketch(drawing, cuts)
  after = Secret { drawing: sketch.drawing(), hand_cuts: sketch.hand_cuts() }
  expect Secret.from_code(after.code()) == after
  followed = after.hand_cuts.map(cut => Cut { crease: 24 - cut.crease, depth: cut.depth })
  expect followed.all(cut => cuts.has(cut))
  expect cuts.all(cut => followed.has(cut) or not is_plainly_crossed(drawing, cut.crease))
  sketch.undo()
  expect sketch.drawing() == drawing and sketch.hand_cuts() == cuts
  sketch.redo()
  expect sketch.drawing() == after.drawing and sketch.hand_cuts() == after.hand_cuts
}

test "a flip is a step even if the drawing is the same both ways" {
  var sketch = Sketch(Drawing.blank())
  sketch.begin(:draw(:bubble, :sky), Vector { x: 1200.0, y: 1000.0 })
  sketch.finish()
  bubble = copy sketch.drawing()
  expect sketch.flip() and sketch.drawing() == bubble
  sketch.undo()
  expect sketch.drawing() == bubble and sketch.can_redo()
}

// The weed's leaves reach further on its right. The fish's tail ends half a thread short of crease
// 9, and is rounded onto it, but its mirror image is rounded away from crease 15.
test "a cut goes if the flipped drawing has no line there, and Undo brings it back" {
  (mark, kept, lost) = each(
    (mark_of(:seaweed, :coral, [(1020, 1500)]), 10, 12),
    (mark_of(:fish, :coral, [(806, 1000), (696, 1000)]), 7, 9),
  )
  (drawing, cuts) = (drawing_of([mark]), cuts_at([(kept, 3), (lost, 2)]))
  var sketch = flipped_sketch(drawing, cuts)
  expect sketch.drawing() == flip(drawing) and sketch.hand_cuts() == cuts_at([(24 - kept, 3)])
  sketch.undo()
  expect sketch.hand_cuts() == cuts
}
