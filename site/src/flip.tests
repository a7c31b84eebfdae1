import ./curves
import ./drawing { Shape }
import ./helpers { Presses, drawn, inky, penned, wedge }
import ./secret { Secret }
import ./vector { Vector }

fn flip(drawing: Drawing) -> Drawing { flipped(drawing) else panic("it needs too much ink") }

fn stamp(shape: Shape, points: [(Int, Int)]) -> Mark {
  Mark { shape, ink: :coral, points: points.map(((x, y)) => Point { x, y }) }
}

fn drawing_of(marks: [Mark]) -> Drawing {
  Drawing.of(marks) else panic("the test's marks need too much ink")
}

// Whether each stroke, seen in a mirror, lies along its partner. A point may be rounded the other
// way in both x and y, which is a little over a thread.
fn lies_along(strokes: [Stroke], partners: [Stroke]) -> Bool {
  strokes.size == partners.size and every i, stroke in strokes {
    path = partners[i].path()
    stroke.ink == partners[i].ink and stroke.path().all(spot => {
      curves.passes_near(path, Vector { x: 2400.0 - spot.x, y: spot.y }, 1.5)
    })
  }
}

// This goes by what's drawn, and not by the marks.
fn are_mirror_images(a: Drawing, b: Drawing) -> Bool {
  lies_along(a.picture(), b.picture()) and lies_along(b.picture(), a.picture())
}

test "the wedge points the other way" {
  expect flip(wedge()) == penned([[(2150, 300), (250, 1100)], [(2150, 1800), (1150, 1300)]])
}

test "whatever the pen and the fish draw is seen in a mirror" (presses: Presses) {
  set_time_limit(120s)
  drawing = drawing_of(drawn(presses).marks.filter(mark => mark.shape is :line | :fish))
  expect are_mirror_images(drawing, flip(drawing))
}

test "seaweed and bubbles are stamped again, from and to the mirrored points" (presses: Presses) {
  before = drawn(presses).marks.filter(mark => mark.shape is :seaweed | :bubble)
  after = flip(drawing_of(before)).marks
  expect after.map(mark => (mark.shape, mark.ink, mark.points.map(it => (2400 - it.x, it.y))))
    == before.map(mark => (mark.shape, mark.ink, mark.points.map(it => (it.x, it.y))))
}

test "a flipped drawing fits in the first form of link" (presses: Presses) {
  secret = Secret { drawing: flip(drawn(presses)) }
  expect secret.code().starts_with("AB") and Secret.from_code(secret.code()) == secret
}

test "a clicked fish faces the other way, and a second flip gives back the same mark" {
  (x, slip) = (each(10, 600, 1200, 2265), each(0, 1, 44, 45))
  points: List<(Int, Int)> = if slip == 0 { [(x, 1000)] } else { [(x, 1000), (x + slip, 1000)] }
  fish = drawing_of([stamp(:fish, points)])
  expect are_mirror_images(fish, flip(fish)) and flip(fish).marks.size == 1
  expect flip(flip(fish)) == fish
}

test "a clicked fish whose nose is over the edge keeps its size, its place and its color" {
  fish = drawing_of([stamp(:fish, [(each(2266, 2300, 2346, 2390), each(10, 1000))])])
  expect are_mirror_images(fish, flip(fish)) and flip(fish).picture()[0].is_loop()
  expect are_mirror_images(flip(fish), flip(flip(fish)))
}

// A dot takes 30 threads of ink, and so does the drag that turns a clicked fish.
test "a flip that needs more ink than there is leaves out no mark, but gives no drawing" {
  fish = stamp(:fish, [(600, 1000)])
  most_dots = List
      .filled_by(79, dots => dots)
      .count(dots => { Drawing.of(inky(dots).marks + [fish]) is not none })
    - 1
  expect flipped(drawing_of(inky(most_dots).marks + [fish])) is none
  expect flip(drawing_of(inky(most_dots - 1).marks + [fish])).marks.size == 81 + most_dots
}
