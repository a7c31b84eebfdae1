// The part of a column that's on or beside its ink, as a grid of cells. Every hidden column is
// compared with each of the secret's, so a busy one's lines are only gone over once, to make this.
import ./cloth { Column, Point }
import ./curves

pub const cell_size = 25
const reach = 40

const across = cloth.column_width / cell_size + 1
const down = cloth.height / cell_size + 1

pub type Smudge { is_covered: List<Bool> } where is_covered.size == across * down

pub fn Smudge.of(column: Column) -> Smudge {
  var smudge = Smudge { is_covered: List.filled(across * down, false) }
  for stroke in column.strokes {
    for i, point in stroke.points { smudge.add_line(stroke.points[max(i - 1, 0)], point) }
  }

  smudge
}

fn Smudge.add_line(edit self, from: Point, to: Point) {
  require from.is_in_reach() and to.is_in_reach()

  (left, right) = cells_between(from.x, to.x, across)
  (top, bottom) = cells_between(from.y, to.y, down)
  for y in top..bottom {
    for x in left..right {
      if @is_covered[y * across + x] { continue }
      middle = Point { x: x * cell_size + cell_size / 2, y: y * cell_size + cell_size / 2 }
      @is_covered[y * across + x] =
        curves.is_near_line(from.vector(), to.vector(), middle.vector(), F64(reach))
    }
  }
}

// The range of cells, out of `count` in a row, that a line between two places might cover.
fn cells_between(a: Int, b: Int, count: Int) -> (Int, Int) {
  (max(min(a, b) - reach, 0) / cell_size, min((max(a, b) + reach) / cell_size + 1, count))
}

// Whether the middle of the cell that holds a point is near ink.
pub fn Smudge.covers(self, point: Point) -> Bool {
  (x, y) = (point.x.floor_div(cell_size), point.y.floor_div(cell_size))
  0 <= x < across and 0 <= y < down and @is_covered[y * across + x]
}
