import ./drawing { Shape }
import ./helpers { HandSpot, Swipe, at, cuts_at, inky, pen, penned, use_tool, wedge }

test "a quick swipe of the eraser takes what it crosses, in one step" {
  var sketch = Sketch(Drawing.blank())
  for x in [300, 600, 1500] { use_tool(edit sketch, pen, [at(x, 100), at(x, 1900)]) }
  use_tool(edit sketch, :erase, [at(100, 1000), at(1000, 1000)])
  expect sketch.drawing().marks.map(mark => mark.points[0].x) == [1500]
  sketch.undo()
  expect sketch.drawing().marks.size == 3
  sketch.redo()
  expect sketch.drawing().marks.size == 1
}

test "a drag that's canceled, or erases nothing, leaves no step" {
  var sketch = Sketch(Drawing.blank())
  sketch.begin(pen, at(100, 100))
  expect sketch.shown().marks.size == 1 and sketch.drawing().marks.is_empty()
  sketch.cancel()
  sketch.finish()
  use_tool(edit sketch, :erase, [at(100, 100)])
  expect sketch.drawing().marks.is_empty() and not sketch.can_undo()
}

test "Undo goes back 200 steps, and no further" {
  var sketch = Sketch(Drawing.blank())
  for dot in 0..201 { use_tool(edit sketch, pen, [at(100 + 10 * dot, 100)]) }
  for _ in 0..200 {
    expect sketch.can_undo()
    sketch.undo()
  }

  expect not sketch.can_undo() and sketch.drawing() == penned([[(100, 100)]])
}

type Step = draw(Shape, HandSpot) | erase(HandSpot) | move(HandSpot) | lift | escape | undo | redo

// The model is a list of all that the easel has shown, and a place in it.
test "only Escape loses a mark, one Undo takes back one thing, and Redo brings it back" (
  steps: List<Step>,
) {
  set_time_limit(120s)
  var sketch = Sketch(wedge()), drawings: List<Drawing> = [wedge()], place = 0
  for step in steps {
    if step is :lift | :undo | :redo and sketch.shown() != drawings[place] {
      drawings = drawings[..place + 1] + [sketch.shown()]
      place += 1
    }

    match step {
      :draw(_, _) | :erase(_) if sketch.is_dragging() => {}
      :draw(shape, spot) => sketch.begin(:draw(shape, :navy), spot.point().vector())
      :erase(spot) => sketch.begin(:erase, spot.point().vector())
      :move(spot) => sketch.move_to(spot.point().vector())
      :lift => sketch.finish()
      :escape => sketch.cancel()
      :undo => sketch.undo()
      :redo => sketch.redo()
    }

    if step == :undo and place > 0 { place -= 1 }
    if step == :redo and place < drawings.size - 1 { place += 1 }
    expect sketch.drawing() == drawings[place] and sketch.can_redo() == (place < drawings.size - 1)
    if step is :lift | :escape | :undo | :redo { expect sketch.shown() == drawings[place] }
  }
}

test "the ink hasn't run out once a stamp is pulled back, or Redo gets some back" {
  var sketch = Sketch(inky(0))
  use_tool(edit sketch, :draw(:bubble, :sky), [at(1000, 1000), at(1900, 1000), at(1100, 1000)])
  expect not sketch.is_out_of_ink
  sketch.clear()
  sketch.undo()
  sketch.begin(pen, at(0, 0))
  sketch.move_to(at(2400, 2000))
  sketch.cancel()
  expect sketch.is_out_of_ink
  sketch.redo()
  expect not sketch.is_out_of_ink and sketch.drawing().marks.is_empty()
}

// With these, the page cuts the wedge 4 deep at crease 12.
const one_pleat = Settings { pleat_count: 1, seed: 0 }

fn cut_wedge() -> Sketch {
  Sketch(wedge(), hand_cuts: cuts_at([(5, 2), (12, 4), (18, 3)]))
}

test "the first change starts from the page's cuts, and each is one step" {
  var sketch = Sketch(wedge())
  expect sketch.recut(:add(5), one_pleat) is none
  expect sketch.recut(:set_depth(12, 3), Settings { pleat_count: 6, seed: 1 }) is none
  sketch.let_page_cut()
  steps = [cuts_at([]), cuts_at([(5, 2), (12, 4)]), cuts_at([(5, 2), (12, 3)]), cuts_at([])]
  for cuts in reverse steps {
    expect sketch.hand_cuts() == cuts
    sketch.undo()
  }

  for cuts in steps {
    expect sketch.hand_cuts() == cuts
    sketch.redo()
  }
}

test "a change that's refused, or changes nothing, leaves the cutting to the page" {
  var sketch = Sketch(wedge())
  expect sketch.recut(:remove(12), one_pleat) == :too_few
  expect sketch.recut(:set_depth(12, 4), one_pleat) is none
  sketch.let_page_cut()
  expect sketch.hand_cuts().is_empty() and not sketch.can_undo()
}

test "drawing more never moves the cuts" (shape: Shape, swipe: Swipe) {
  var sketch = cut_wedge()
  use_tool(edit sketch, :draw(shape, :navy), swipe.map(spot => spot.point().vector()))
  expect sketch.drawing().marks.size == 3 and sketch.hand_cuts() == cut_wedge().hand_cuts()
}

test "a cut goes with its last line, and the page cuts once none is left" {
  var sketch = cut_wedge()
  use_tool(edit sketch, pen, [at(2200, 100), at(2390, 100)])
  use_tool(edit sketch, :erase, [at(1200, 700)])
  expect sketch.hand_cuts() == cuts_at([(5, 2), (12, 4)])
  use_tool(edit sketch, :erase, [at(750, 1550)])
  expect sketch.hand_cuts().is_empty() and sketch.drawing().marks.size == 1
  sketch.undo()
  sketch.undo()
  expect sketch.hand_cuts() == cut_wedge().hand_cuts() and sketch.drawing().marks.size == 3
}

test "cover is one step, which keeps the cuts, and its stamps can be erased singly" {
  set_time_limit(120s)
  var sketch = cut_wedge()
  expect sketch.add_cover(1, one_pleat) is none and sketch.hand_cuts() == cut_wedge().hand_cuts()
  marks = copy sketch.drawing().marks
  use_tool(edit sketch, :erase, [marks[marks.size - 1].points[1].vector()])
  expect sketch.drawing().marks == marks[..marks.size - 1]
  sketch.undo()
  sketch.undo()
  expect sketch.pattern() == cut_wedge().pattern() and not sketch.can_undo()
}
