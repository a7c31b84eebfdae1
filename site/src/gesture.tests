// A gesture is tried on a sketch, as the easel uses it.
import ./helpers { Offset, Presses, Swipe, at, drawn, inky, pen, use_tool }
import ./sketch { Sketch }

test "a line drops jitter, and stays on the cloth" {
  var sketch = Sketch(Drawing.blank())
  use_tool(edit sketch, pen, [at(100, 100), at(104, 98), at(500, 100), at(9000, -70)])
  expect sketch.drawing().marks.map(mark => mark.points.map(point => (point.x, point.y)))
    == [[(100, 100), (500, 100), (2390, 10)]]
}

test "a line's corners are rounded, however fast it was drawn" {
  var sketch = Sketch(Drawing.blank())
  use_tool(edit sketch, pen, [at(100, 100), at(900, 100), at(900, 900)])
  path = sketch.drawing().picture()[0].path()
  expect path.first() == at(100, 100) and path.last() == at(900, 900)
  expect curves.passes_near(path, at(800, 200), 2.0)
  for i in 2..path.size {
    expect (path[i] - path[i - 1]).unit().distance_to((path[i - 1] - path[i - 2]).unit()) < 0.25
  }
}

test "a stamp takes its size from where the drag ends, and is squashed at the edge" {
  var sketch = Sketch(Drawing.blank())
  use_tool(edit sketch, :draw(:bubble, :sky), [at(1000, 100), at(1900, 100), at(1300, 100)])
  rim = sketch.drawing().picture()[0].points
  expect rim.map(point => point.x).max() == 1300 and rim.map(point => point.y).min() == 10
}

test "a line keeps its last few threads, and a short dash isn't a dot" {
  var sketch = Sketch(Drawing.blank())
  use_tool(edit sketch, pen, [at(300, 600), at(1000, 600), at(1032, 600)])
  use_tool(edit sketch, pen, [at(1185, 900), at(1200, 900), at(1215, 900)])
  expect sketch.drawing().picture().map(stroke => stroke.points.last()?.x else 0) == [1032, 1215]
}

test "a mark runs from where the hand pressed to where it let go" (
  shape: Shape,
  swipe: Swipe,
  right: Offset,
  down: Offset,
) {
  var hand = swipe.map(spot => spot.point().vector())
  hand.push(hand[hand.size - 1] + at(right, down))
  var sketch = Sketch(Drawing.blank())
  use_tool(edit sketch, :draw(shape, :navy), hand)
  on_cloth =
    hand.map(spot => Vector { x: spot.x.clamp(10.0, 2390.0), y: spot.y.clamp(10.0, 1990.0) })
  kept = sketch.drawing().marks[0].points.map(point => point.vector())
  expect kept.first() == on_cloth.first()
  expect kept.last() == on_cloth.last()
  if shape == :line {
    expect on_cloth.all(spot => curves.passes_near(kept, spot, 35.0))
  }
}

test "an eraser that goes round outside the cloth leaves what's drawn at its edge" {
  var sketch = Sketch(Drawing.blank())
  use_tool(edit sketch, pen, [at(300, 600), at(2380, 600)])
  use_tool(edit sketch, :erase, [at(2000, 1400), at(3200, 1400), at(3200, 200)])
  expect sketch.drawing().marks.size == 1
}

// Whether a mark's ink, looked at every five threads, comes this near to a hand's path.
fn comes_near(mark: Mark, hand: [Vector], reach: F64) -> Bool {
  mark.strokes().map(stroke => stroke.path()).any(path => any i in 0..path.size {
    (from, to) = (path[max(i - 1, 0)], path[i])
    steps = (from.distance_to(to) / 5.0).ceil().to_int_clamped(1)
    any step in 0..=steps {
      curves.passes_near(hand, from.toward(to, F64(step) / F64(steps)), reach)
    }
  })
}

test "the eraser takes the marks that the hand passes over, and no others" (
  presses: Presses,
  swipe: Swipe,
) {
  set_time_limit(120s)
  (before, hand) = (drawn(presses), swipe.map(spot => spot.point().vector()))
  var sketch = Sketch(before)
  use_tool(edit sketch, :erase, hand)
  for mark in before.marks {
    if sketch.drawing().marks.has(mark) {
      expect not comes_near(mark, hand, 50.0)
    } else {
      expect comes_near(mark, hand, 60.0)
    }
  }
}

test "a line stops when the ink runs out, and erasing gets the ink back" {
  var sketch = Sketch(Drawing.blank())
  use_tool(edit sketch, pen, List.filled_by(200, i => at(2400 * (i % 2), 10 * i)))
  expect sketch.is_out_of_ink and 80 < sketch.drawing().marks[0].points.size < 200
  use_tool(edit sketch, :erase, [at(1200, 300)])
  use_tool(edit sketch, pen, [at(0, 0), at(2400, 2000)])
  expect not sketch.is_out_of_ink and sketch.drawing().marks.map(mark => mark.points.size) == [2]
}

test "a line that has run out of ink doesn't jump to where the hand comes back" {
  var sketch = Sketch(inky(0))
  use_tool(edit sketch, pen, [at(100, 500), at(1800, 500), at(1800, 1900), at(1400, 900)])
  expect sketch.drawing().marks[81].points.map(point => point.vector())
    == [at(100, 500), at(1800, 500)]
}

test "with little ink, a line is the start of the whole one, and a mark is whole unless it says so" (
  shape: Shape,
  swipe: Swipe,
) {
  set_time_limit(120s)
  var short = Sketch(inky(0)), full = Sketch(Drawing.blank())
  hand = swipe.map(spot => spot.point().vector())
  use_tool(edit short, :draw(shape, :navy), hand)
  use_tool(edit full, :draw(shape, :navy), hand)
  (made, whole) = (short.drawing().marks[81].points, full.drawing().marks[0].points)
  if shape == :line { expect made[..made.size - 1] == whole[..made.size - 1] }
  expect short.is_out_of_ink == (made != whole)
}
