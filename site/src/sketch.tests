import ./cloth { Point }
import ./curves
import ./drawing { Mark, Shape }
import ./helpers { Offset, Presses, HandSpot, Swipe, cuts_at, drawn, inky, penned, wedge }

fn at(x: Int, y: Int) -> Vector { Point { x, y }.vector() }

fn Sketch.drag(edit self, tool: Tool, path: [Vector]) {
  @begin(tool, path[0])
  for spot in path[1..] { @move_to(spot) }
  @finish()
}

const pen = Tool.draw(:line, :navy)

test "a line drops jitter, and stays on the cloth" {
  var sketch = Sketch(Drawing.blank())
  sketch.drag(pen, [at(100, 100), at(104, 98), at(500, 100), at(9000, -70)])
  expect sketch.drawing().marks.map(mark => mark.points.map(point => (point.x, point.y)))
    == [[(100, 100), (500, 100), (2390, 10)]]
}

test "a line's corners are rounded, however fast it was drawn" {
  var sketch = Sketch(Drawing.blank())
  sketch.drag(pen, [at(100, 100), at(900, 100), at(900, 900)])
  path = sketch.drawing().picture()[0].path()
  expect path.first() == at(100, 100) and path.last() == at(900, 900)
  expect curves.passes_near(path, at(800, 200), 2.0)
  for i in 2..path.size {
    expect (path[i] - path[i - 1]).unit().distance_to((path[i - 1] - path[i - 2]).unit()) < 0.25
  }
}

test "a stamp takes its size from where the drag ends, and is squashed at the edge" {
  var sketch = Sketch(Drawing.blank())
  sketch.drag(:draw(:bubble, :sky), [at(1000, 100), at(1900, 100), at(1300, 100)])
  rim = sketch.drawing().picture()[0].points
  expect rim.map(point => point.x).max() == 1300 and rim.map(point => point.y).min() == 10
}

test "a quick swipe of the eraser takes what it crosses, in one step" {
  var sketch = Sketch(Drawing.blank())
  for x in [300, 600, 1500] { sketch.drag(pen, [at(x, 100), at(x, 1900)]) }
  sketch.drag(:erase, [at(100, 1000), at(1000, 1000)])
  expect sketch.drawing().marks.map(mark => mark.points[0].x) == [1500]
  sketch.undo()
  expect sketch.drawing().marks.size == 3
  sketch.redo()
  expect sketch.drawing().marks.size == 1
}

test "a drag that's canceled, or erases nothing, leaves no step" {
  var sketch = Sketch(Drawing.blank())
  sketch.begin(pen, at(100, 100))
  expect sketch.shown().marks.size == 1 and sketch.drawing().marks.is_empty()
  sketch.cancel()
  sketch.finish()
  sketch.drag(:erase, [at(100, 100)])
  expect sketch.drawing().marks.is_empty() and not sketch.can_undo()
}

test "Undo goes back 200 steps, and no further" {
  var sketch = Sketch(Drawing.blank())
  for dot in 0..201 { sketch.drag(pen, [at(100 + 10 * dot, 100)]) }
  for _ in 0..200 {
    expect sketch.can_undo()
    sketch.undo()
  }

  expect not sketch.can_undo() and sketch.drawing() == penned([[(100, 100)]])
}

type Step = draw(Shape, HandSpot) | erase(HandSpot) | move(HandSpot) | lift | escape | undo | redo

// The model is a list of all that the easel has shown, and a place in it.
test "only Escape loses a mark, one Undo takes back one thing, and Redo brings it back" (
  steps: List<Step>,
) {
  set_time_limit(120s)
  var sketch = Sketch(wedge()), drawings: List<Drawing> = [wedge()], place = 0
  for step in steps {
    if step is :lift | :undo | :redo and sketch.shown() != drawings[place] {
      drawings = drawings[..place + 1] + [sketch.shown()]
      place += 1
    }

    match step {
      :draw(_, _) | :erase(_) if sketch.is_dragging() => {}
      :draw(shape, spot) => sketch.begin(:draw(shape, :navy), spot.point().vector())
      :erase(spot) => sketch.begin(:erase, spot.point().vector())
      :move(spot) => sketch.move_to(spot.point().vector())
      :lift => sketch.finish()
      :escape => sketch.cancel()
      :undo => sketch.undo()
      :redo => sketch.redo()
    }

    if step == :undo and place > 0 { place -= 1 }
    if step == :redo and place < drawings.size - 1 { place += 1 }
    expect sketch.drawing() == drawings[place] and sketch.can_redo() == (place < drawings.size - 1)
    if step is :lift | :escape | :undo | :redo { expect sketch.shown() == drawings[place] }
  }
}

test "a line stops when the ink runs out, and erasing gets the ink back" {
  var sketch = Sketch(Drawing.blank())
  sketch.drag(pen, List.filled_by(200, i => at(2400 * (i % 2), 10 * i)))
  expect sketch.is_out_of_ink and 80 < sketch.drawing().marks[0].points.size < 200
  sketch.drag(:erase, [at(1200, 300)])
  sketch.drag(pen, [at(0, 0), at(2400, 2000)])
  expect not sketch.is_out_of_ink and sketch.drawing().marks.map(mark => mark.points.size) == [2]
}

test "an eraser that goes round outside the cloth leaves what's drawn at its edge" {
  var sketch = Sketch(Drawing.blank())
  sketch.drag(pen, [at(300, 600), at(2380, 600)])
  sketch.drag(:erase, [at(2000, 1400), at(3200, 1400), at(3200, 200)])
  expect sketch.drawing().marks.size == 1
}

// Whether a mark's ink, looked at every five threads, comes this near to a hand's path.
fn comes_near(mark: Mark, hand: [Vector], reach: F64) -> Bool {
  mark.strokes().map(stroke => stroke.path()).any(path => any i in 0..path.size {
    (from, to) = (path[max(i - 1, 0)], path[i])
    steps = (from.distance_to(to) / 5.0).ceil().to_int_clamped(1)
    any step in 0..=steps {
      curves.passes_near(hand, from.toward(to, F64(step) / F64(steps)), reach)
    }
  })
}

test "the eraser takes the marks that the hand passes over, and no others" (
  presses: Presses,
  swipe: Swipe,
) {
  set_time_limit(120s)
  (before, hand) = (drawn(presses), swipe.map(spot => spot.point().vector()))
  var sketch = Sketch(before)
  sketch.drag(:erase, hand)
  for mark in before.marks {
    if sketch.drawing().marks.has(mark) {
      expect not comes_near(mark, hand, 50.0)
    } else {
      expect comes_near(mark, hand, 60.0)
    }
  }
}

test "a line keeps its last few threads, and a short dash isn't a dot" {
  var sketch = Sketch(Drawing.blank())
  sketch.drag(pen, [at(300, 600), at(1000, 600), at(1032, 600)])
  sketch.drag(pen, [at(1185, 900), at(1200, 900), at(1215, 900)])
  expect sketch.drawing().picture().map(stroke => stroke.points.last()?.x else 0) == [1032, 1215]
}

test "a mark runs from where the hand pressed to where it let go" (
  shape: Shape,
  swipe: Swipe,
  right: Offset,
  down: Offset,
) {
  var hand = swipe.map(spot => spot.point().vector())
  hand.push(hand[hand.size - 1] + at(right, down))
  var sketch = Sketch(Drawing.blank())
  sketch.drag(:draw(shape, :navy), hand)
  on_cloth =
    hand.map(spot => Vector { x: spot.x.clamp(10.0, 2390.0), y: spot.y.clamp(10.0, 1990.0) })
  kept = sketch.drawing().marks[0].points.map(point => point.vector())
  expect kept.first() == on_cloth.first()
  expect kept.last() == on_cloth.last()
  if shape == :line {
    expect on_cloth.all(spot => curves.passes_near(kept, spot, 35.0))
  }
}

test "a line that has run out of ink doesn't jump to where the hand comes back" {
  var sketch = Sketch(inky(0))
  sketch.drag(pen, [at(100, 500), at(1800, 500), at(1800, 1900), at(1400, 900)])
  expect sketch.drawing().marks[81].points.map(point => point.vector())
    == [at(100, 500), at(1800, 500)]
}

test "the ink hasn't run out once a stamp is pulled back, or Redo gets some back" {
  var sketch = Sketch(inky(0))
  sketch.drag(:draw(:bubble, :sky), [at(1000, 1000), at(1900, 1000), at(1100, 1000)])
  expect not sketch.is_out_of_ink
  sketch.clear()
  sketch.undo()
  sketch.begin(pen, at(0, 0))
  sketch.move_to(at(2400, 2000))
  sketch.cancel()
  expect sketch.is_out_of_ink
  sketch.redo()
  expect not sketch.is_out_of_ink and sketch.drawing().marks.is_empty()
}

test "with little ink, a line is the start of the whole one, and a mark is whole unless it says so" (
  shape: Shape,
  swipe: Swipe,
) {
  set_time_limit(120s)
  var short = Sketch(inky(0)), full = Sketch(Drawing.blank())
  hand = swipe.map(spot => spot.point().vector())
  short.drag(:draw(shape, :navy), hand)
  full.drag(:draw(shape, :navy), hand)
  (made, whole) = (short.drawing().marks[81].points, full.drawing().marks[0].points)
  if shape == :line { expect made[..made.size - 1] == whole[..made.size - 1] }
  expect short.is_out_of_ink == (made != whole)
}

// With these, the page cuts the wedge 4 deep at crease 12.
const one_pleat = Settings { pleat_count: 1, seed: 0 }

fn cut_wedge() -> Sketch {
  Sketch(wedge(), hand_cuts: cuts_at([(5, 2), (12, 4), (18, 3)]))
}

test "the first change starts from the page's cuts, and each is one step" {
  var sketch = Sketch(wedge())
  expect sketch.recut(:add(5), one_pleat) is none
  expect sketch.recut(:set_depth(12, 3), Settings { pleat_count: 6, seed: 1 }) is none
  sketch.let_page_cut()
  steps = [cuts_at([]), cuts_at([(5, 2), (12, 4)]), cuts_at([(5, 2), (12, 3)]), cuts_at([])]
  for cuts in reverse steps {
    expect sketch.hand_cuts() == cuts
    sketch.undo()
  }

  for cuts in steps {
    expect sketch.hand_cuts() == cuts
    sketch.redo()
  }
}

test "a change that's refused, or changes nothing, leaves the cutting to the page" {
  var sketch = Sketch(wedge())
  expect sketch.recut(:remove(12), one_pleat) == :too_few
  expect sketch.recut(:set_depth(12, 4), one_pleat) is none
  sketch.let_page_cut()
  expect sketch.hand_cuts().is_empty() and not sketch.can_undo()
}

test "drawing more never moves the cuts" (shape: Shape, swipe: Swipe) {
  var sketch = cut_wedge()
  sketch.drag(:draw(shape, :navy), swipe.map(spot => spot.point().vector()))
  expect sketch.drawing().marks.size == 3 and sketch.hand_cuts() == cut_wedge().hand_cuts()
}

test "a cut goes with its last line, and the page cuts once none is left" {
  var sketch = cut_wedge()
  sketch.drag(pen, [at(2200, 100), at(2390, 100)])
  sketch.drag(:erase, [at(1200, 700)])
  expect sketch.hand_cuts() == cuts_at([(5, 2), (12, 4)])
  sketch.drag(:erase, [at(750, 1550)])
  expect sketch.hand_cuts().is_empty() and sketch.drawing().marks.size == 1
  sketch.undo()
  sketch.undo()
  expect sketch.hand_cuts() == cut_wedge().hand_cuts() and sketch.drawing().marks.size == 3
}

test "cover is one step, which keeps the cuts, and its stamps can be erased singly" {
  set_time_limit(120s)
  var sketch = cut_wedge()
  expect sketch.add_cover(1, one_pleat) is none and sketch.hand_cuts() == cut_wedge().hand_cuts()
  marks = copy sketch.drawing().marks
  sketch.drag(:erase, [marks[marks.size - 1].points[1].vector()])
  expect sketch.drawing().marks == marks[..marks.size - 1]
  sketch.undo()
  sketch.undo()
  expect sketch.pattern() == cut_wedge().pattern() and not sketch.can_undo()
}
