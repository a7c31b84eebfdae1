// How far the cutting has got, at each of its steps. This is only for the prover.
part of cloth

// The ink in one column, measured from the cloth's left edge.
spec fn ink_at(columns: [Column], place: Int) -> [Line] {
  require 0 <= place < columns.size

  lines_in(columns[place].strokes, place * column_width)
}

spec fn is_piece_in(piece: [Point], column: Int) -> Bool {
  piece.all(point => point.is_in_reach() and 0 <= point.x - column * column_width <= column_width)
}

// The column that the pen is in, and the lines that it hasn't yet added to that column.
spec data Pending { column: Int, lines: [Line] }

spec fn Pending.at(self, place: Int) -> [Line] {
  if place == @column { @lines } else { [] }
}

spec fn pending(ink: Ink, piece: [Point], pen: Point) -> Pending {
  Pending { column: column_of(pen), lines: joins(ink, piece, 0) }
}

spec fn nothing_pending() -> Pending { Pending { column: 0, lines: [] } }

// Counting what's pending, each column has gained its part of these lines, and their ends.
spec fn has_gained(
  before: [Column],
  was: Pending,
  after: [Column],
  now: Pending,
  lines: [Line],
) -> Bool {
  after.size == before.size and every place in 0..after.size {
    ink_at(after, place) + now.at(place)
        == ink_at(before, place) + was.at(place) + parts_in(lines, place)
      and heights(after[place].left_ends)
        == heights(before[place].left_ends) + ends_at(lines, place)
      and heights(after[place].right_ends)
        == heights(before[place].right_ends) + ends_at(lines, place + 1)
  }
}

// A line has been followed as far as `column`, so the columns that it has left have their ink.
spec fn has_ink_up_to(
  before: [Column],
  was: Pending,
  after: [Column],
  line: Line,
  column: Int,
) -> Bool {
  after.size == before.size and every place in 0..after.size {
    is_left_behind = was.column <= place < column or column < place <= was.column
    ink_at(after, place)
      == if is_left_behind {
        ink_at(before, place) + was.at(place) + line.part_in(place)
      } else {
        ink_at(before, place)
      }
  }
}

// The creases between two columns have a line's ends.
spec fn has_ends_between(before: [Column], after: [Column], line: Line, a: Int, b: Int) -> Bool {
  after.size == before.size and every place in 0..after.size {
    heights(after[place].left_ends)
        == heights(before[place].left_ends) + end_between(line, place, a, b)
      and heights(after[place].right_ends)
        == heights(before[place].right_ends) + end_between(line, place + 1, a, b)
  }
}

spec fn end_between(line: Line, crease: Int, a: Int, b: Int) -> [(Ink, Int)] {
  if min(a, b) < crease <= max(a, b) { line.end_at(crease) } else { [] }
}

// One column has gained these lines, and nothing else has changed.
spec fn has_added(before: [Column], after: [Column], column: Int, lines: [Line]) -> Bool {
  after.size == before.size and every place in 0..after.size {
    ink_at(after, place) == ink_at(before, place) + (if place == column { lines } else { [] })
      and after[place].left_ends == before[place].left_ends
      and after[place].right_ends == before[place].right_ends
  }
}

// A piece that has only just begun, where a line came into a column from the side that `start` is
// on.
spec fn is_entry(piece: [Point], line: Line, start: Int, column: Int) -> Bool {
  crease = if start < column { column } else { column + 1 }
  piece.size == 1 and Spot { x: piece[0].x, y: piece[0].y } == line.at(crease * column_width)
}

proof fn joins_moved(ink: Ink, moved: [Point], points: [Point], left: Int) {
  require moved.size == points.size
  require every i in 0..points.size {
    left + moved[i].x == points[i].x and moved[i].y == points[i].y
  }

  claim joins(ink, moved, left) == joins(ink, points, 0)

  if points.size > 1 {
    joins_moved(ink, moved[..moved.size - 1], points[..points.size - 1], left)
  }
}
