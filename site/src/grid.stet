// Where the ink is on an upright band of the cloth, to within a square cell. The cells go one past
// the band on every side, and any ink beyond those is left out.
import ./cloth { Point, Stroke }
import ./curves
import ./vector { Vector }

// A length across a cell, or from a cell to ink.
type Threads = Int where 1 <= it <= 100

// A slanting line is marked in parts this long, so that few cells are tried that it doesn't reach.
const part_length = 100

// `corner` is the top left of the first cell. The cells are kept row by row.
pub type Grid { corner: Point, cell_size: Threads, across: Size, down: Size, is_inked: List<Bool> }
  where corner.is_in_reach()
    and across <= cloth.reach
    and down <= cloth.reach
    and is_inked.size == across * down

pub fn Grid.new(left: Int, right: Int, cell_size: Threads) -> Grid {
  (across, down) = ((right - left) / cell_size + 2, cloth.height / cell_size + 2)
  Grid {
    corner: Point { x: left - cell_size, y: -cell_size },
    cell_size,
    across,
    down,
    is_inked: List.filled(across * down, false),
  }
}

// The place in `is_inked` of the cell that holds a point.
fn Grid.index_of(self, point: Point) -> Int? {
  if not (@corner.x <= point.x < @corner.x + @across * @cell_size) { return none }
  if not (@corner.y <= point.y < @corner.y + @down * @cell_size) { return none }
  (point.y - @corner.y) / @cell_size * @across + (point.x - @corner.x) / @cell_size
}

fn Grid.middle_of(self, x: Int, y: Int) -> Point {
  Point {
    x: @corner.x + x * @cell_size + @cell_size / 2,
    y: @corner.y + y * @cell_size + @cell_size / 2,
  }
}

// The cells whose middles are in a box, from `left` up to `right` and from `top` up to `bottom`.
data Block { left: Int, right: Int, top: Int, bottom: Int }

// The box has `a` and `b` at opposite corners, and is widened all round by `margin`.
fn Grid.block_around(self, a: Point, b: Point, margin: Int) -> Block {
  first = @middle_of(0, 0)
  Block {
    left: max((min(a.x, b.x) - margin - first.x).ceil_div(@cell_size), 0),
    right: min((max(a.x, b.x) + margin - first.x).floor_div(@cell_size) + 1, @across),
    top: max((min(a.y, b.y) - margin - first.y).ceil_div(@cell_size), 0),
    bottom: min((max(a.y, b.y) + margin - first.y).floor_div(@cell_size) + 1, @down),
  }
}

pub fn Grid.has_ink_at(self, point: Point) -> Bool { @is_inked[@index_of(point) else return false] }

// Inks the cell that holds a point.
pub fn Grid.add_point(edit self, point: Point) {
  if @index_of(point) is some(index) { @is_inked[index] = true }
}

// Inks each cell whose middle is within `reach` of a stroke.
pub fn Grid.add_stroke(edit self, stroke: Stroke, reach: Threads) {
  for i, point in stroke.points { @add_line(stroke.points[max(i - 1, 0)], point, reach) }
}

pub fn Grid.add_line(edit self, from: Point, to: Point, reach: Threads) {
  require from.is_in_reach() and to.is_in_reach()

  (run, drop) = (to.x - from.x, to.y - from.y)
  parts = min(run.abs(), drop.abs()) / part_length + 1
  var start = from
  for part in 1..=parts {
    end = Point { x: from.x + run * part / parts, y: from.y + drop * part / parts }
    block = @block_around(start, end, reach)
    for y in block.top..block.bottom {
      for x in block.left..block.right {
        if @is_inked[y * @across + x] { continue }
        @is_inked[y * @across + x] =
          curves.is_near_line(from.vector(), to.vector(), @middle_of(x, y).vector(), F64(reach))
      }
    }

    start = end
  }
}

// Inks every cell that can't be reached from the top left one without crossing ink.
pub fn Grid.fill_in(edit self) {
  var filled = List.filled(@across * @down, true), pending: List<(Int, Int)> = [(0, 0)]
  while pending.pop() is some((x, y)) {
    if not (0 <= x < @across and 0 <= y < @down) { continue }
    if @is_inked[y * @across + x] or not filled[y * @across + x] { continue }
    filled[y * @across + x] = false
    pending += [(x - 1, y), (x + 1, y), (x, y - 1), (x, y + 1)]
  }

  @is_inked = filled
}

// The middle of the nearest cell that has ink, if there's one less than `most` away.
pub fn Grid.nearest_ink(self, at: Vector, most: Int) -> Point? {
  var nearest: Point? = none, least_square = F64(most * most)
  block = @block_around(Point.near(at), Point.near(at), most)
  for y in block.top..block.bottom {
    for x in block.left..block.right {
      if not @is_inked[y * @across + x] { continue }
      middle = @middle_of(x, y)
      (dx, dy) = (F64(middle.x) - at.x, F64(middle.y) - at.y)
      if dx * dx + dy * dy >= least_square { continue }
      (nearest, least_square) = (some(middle), dx * dx + dy * dy)
    }
  }

  nearest
}
