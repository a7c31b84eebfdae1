// Says what cutting a picture into columns should give, one straight line at a time. It's only for
// claims, and doesn't call the cutting that it judges.
import ./cloth { Column, Ink, LineEnd, Point, Stroke, column_width }

pub spec data Spot { x: Int, y: Int }

// A straight piece of a stroke. A dot is a line that goes nowhere.
pub spec data Line { ink: Ink, from: Spot, to: Spot }

pub spec fn line_between(ink: Ink, from: Point, to: Point, left: Int) -> Line {
  Line { ink, from: Spot { x: left + from.x, y: from.y }, to: Spot { x: left + to.x, y: to.y } }
}

// The lines from each point to the next, moved right by `left`.
pub spec fn joins(ink: Ink, points: [Point], left: Int) -> [Line] {
  if points.size < 2 { return [] }
  last = points.size - 1
  joins(ink, points[..last], left) + [line_between(ink, points[last - 1], points[last], left)]
}

pub spec fn lines_of(stroke: Stroke, left: Int) -> [Line] {
  if stroke.points.size == 1 {
    return [line_between(stroke.ink, stroke.points[0], stroke.points[0], left)]
  }

  joins(stroke.ink, stroke.points, left)
}

// All the ink in some strokes, moved right by `left`.
pub spec fn lines_in(strokes: [Stroke], left: Int) -> [Line] {
  strokes.flat_map(stroke => lines_of(stroke, left))
}

// A point that's exactly on a crease counts as being to the right of it.
pub spec fn Line.crosses(self, crease: Int) -> Bool {
  (@from.x < crease * column_width) != (@to.x < crease * column_width)
}

// Where a line is at `x`, which is less than a thread above or below where it truly is.
pub spec fn Line.at(self, x: Int) -> Spot {
  spec run = @to.x - @from.x
  spec drop = @to.y - @from.y
  claim run == 0 or ((result.y - @from.y) * run - drop * (x - @from.x)).abs() < run.abs()

  if @from.x == @to.x { return Spot { x, y: @from.y } }
  Spot { x, y: @from.y + (@to.y - @from.y) * (x - @from.x) / (@to.x - @from.x) }
}

// The part of a line that's in a column, if there's any.
pub spec fn Line.part_in(self, column: Int) -> [Line] {
  (left, right) = (column * column_width, (column + 1) * column_width)
  if max(@from.x, @to.x) < left or min(@from.x, @to.x) >= right { return [] }
  [Line { ink: @ink, from: @trimmed(@from, left, right), to: @trimmed(@to, left, right) }]
}

spec fn Line.trimmed(self, end: Spot, left: Int, right: Int) -> Spot {
  if end.x < left { @at(left) } else if end.x >= right { @at(right) } else { end }
}

// Put side by side, a line's parts run from its beginning to its end with no gap, and none of them
// spills out of its column.
pub proof fn parts_join_up(line: Line, column: Int) {
  spec left = column * column_width
  spec right = left + column_width
  spec here = line.part_in(column)
  spec next = line.part_in(column + 1)
  claim if left <= line.from.x < right { here.size == 1 and here[0].from == line.from }
  claim if left <= line.to.x < right { here.size == 1 and here[0].to == line.to }
  claim if line.crosses(column + 1) {
    here.size == 1
      and next.size == 1
      and if line.from.x < line.to.x {
        here[0].to == next[0].from
      } else {
        next[0].to == here[0].from
      }
  }

  claim every piece in here {
    piece.ink == line.ink and left <= piece.from.x <= right and left <= piece.to.x <= right
  }
}

// The dry ink and the height at which a line crosses a crease, if it does.
pub spec fn Line.end_at(self, crease: Int) -> [(Ink, Int)] {
  if @crosses(crease) { [(@ink.dry(), @at(crease * column_width).y)] } else { [] }
}

pub spec fn parts_in(lines: [Line], column: Int) -> [Line] {
  lines.flat_map(line => line.part_in(column))
}

pub spec fn ends_at(lines: [Line], crease: Int) -> [(Ink, Int)] {
  lines.flat_map(line => line.end_at(crease))
}

pub spec fn heights(ends: [LineEnd]) -> [(Ink, Int)] { ends.map(end => (end.ink, end.y)) }

// Hung at its place, a column has the part of each line that's there, in its own ink, and no more.
pub spec fn has_ink_of(column: Column, place: Int, lines: [Line]) -> Bool {
  lines_in(column.strokes, place * column_width) == parts_in(lines, place)
}

// A column has an end for each line that crosses one of its sides, and no others.
pub spec fn has_ends_of(column: Column, place: Int, lines: [Line]) -> Bool {
  heights(column.left_ends) == ends_at(lines, place)
    and heights(column.right_ends) == ends_at(lines, place + 1)
}

pub proof fn ends_where_crossed(lines: [Line], crease: Int) {
  claim (ends_at(lines, crease).size > 0) == any line in lines { line.crosses(crease) }
}
