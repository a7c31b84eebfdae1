import math { tau }
import random { Rng }
import ./paint/pen { ink_width }
import ./vector { Vector }

// The four sides of a square, at any angle and place.
fn any_square(edit rng: Rng) -> (Point, List<(Vector, Vector)>) {
  middle = Point { x: 500 + rng.below(1400), y: 500 + rng.below(1000) }
  turn = rng.float()
  corners = List.filled_by(5, i => {
    middle.vector() + Vector { x: 380.0 }.turned(tau * (turn + F64(i) / 4.0))
  })

  (middle, List.filled_by(4, i => (corners[i], corners[i + 1])))
}

fn can_have_cover(spot: Point, lines: [(Vector, Vector)]) -> Bool {
  picture = lines.map(((from, to)) => Stroke.through(:navy, [from, to]))
  Ground.around(picture).room_at(spot, 50) > 25.0
}

// Each side begins a line's thickness from its corner, in any direction, so its ink only just
// touches the last side's. That one may end at the corner, or run on past it.
test "a shape is closed wherever its ink touches, at any angle and place" (
  seed: u16,
  runs_on: Bool,
) {
  set_time_limit(120s)
  var rng = random.new(seed)
  (middle, sides) = any_square(edit rng)
  lines = sides.map(((from, to)) => {
    miss = Vector { x: ink_width }.turned(tau * rng.float())
    (from + miss, if runs_on { from.toward(to, 1.2) } else { to })
  })

  expect not can_have_cover(middle, lines)
}

test "a gap of a quarter of a column is open, at any angle and place" (
  seed: u16,
  is_at_corner: Bool,
) {
  set_time_limit(120s)
  var rng = random.new(seed)
  (middle, sides) = any_square(edit rng)
  (from, to) = sides[0]
  before = if is_at_corner { from } else { from.toward(to, 0.5) }
  after = before + (to - from).unit() * (25.0 + ink_width)
  expect can_have_cover(middle, [(from, before), (after, to)] + sides[1..])
}
