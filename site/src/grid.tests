import ./helpers { Presses, drawn }

// This tries every cell against every line, where the grid only tries those that are close.
test "a cell is inked just when its middle is within reach of a line, however long or slanting" (
  presses: Presses,
  is_fine: Bool,
) {
  set_time_limit(120s)
  (cell_size, reach) = if is_fine { (10, 13) } else { (25, 40) }
  ends = drawn(presses[..min(presses.size, 2)]).marks
    .map(mark => (mark.points[0], mark.points[mark.points.size - 1]))
  var grid = Grid(300, 1500, cell_size)
  for (from, to) in ends { grid.add_line(from, to, reach) }
  for y in -cell_size..=2000 by cell_size {
    for x in 300 - cell_size..=1500 by cell_size {
      middle = Point { x: x + cell_size / 2, y: y + cell_size / 2 }.vector()
      expect grid.has_ink_at(Point { x, y }) == ends.any(
        ((from, to)) => curves.is_near_line(from.vector(), to.vector(), middle, F64(reach))
      )
    }
  }
}

test "the nearest ink is found if it's less than the given distance away" {
  var grid = Grid(0, 400, 10)
  for dot in [Point { x: 105, y: 505 }, Point { x: 205, y: 605 }] { grid.add_line(dot, dot, 1) }
  expect grid.nearest_ink(Vector { x: 150.0, y: 550.0 }, 100) == Point { x: 105, y: 505 }
  expect grid.nearest_ink(Vector { x: 160.0, y: 560.0 }, 100) == Point { x: 205, y: 605 }
  expect grid.nearest_ink(Vector { x: 304.6, y: 605.0 }, 100) == Point { x: 205, y: 605 }
  expect grid.nearest_ink(Vector { x: 305.0, y: 605.0 }, 100) is none
}
