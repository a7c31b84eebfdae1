// The bare cloth around a drawing, as a grid of small cells. A cell isn't bare if it has ink, or if
// ink shuts it in, whether that's one line or several.
import ./cloth { Point, Stroke }
import ./curves
import ./drawing { is_on_cloth }

const cell_size = 10

// A cell has ink if its middle is this near a line. A line is 19 thick, so a step from one middle
// to the next can't pass over any of it without an end that's within 11. The rest closes a crack
// that's too thin to see.
const ink_reach = 13.0

// The grid goes a little past the cloth's edges, so its border is always bare.
const across = cell_of(cloth.picture_width) + 2
const down = cell_of(cloth.height) + 2

fn cell_of(threads: Int) -> Int { threads / cell_size + 1 }
fn middle_of(cell: Int) -> Int { cell * cell_size - cell_size / 2 }

pub type Ground { is_bare: List<Bool> } where is_bare.size == across * down

pub fn Ground.around(picture: [Stroke]) -> Ground {
  var uninked = Ground { is_bare: List.filled(across * down, true) }
  uninked.add(picture)

  // What's outside is whatever can be reached from a corner without crossing ink.
  var is_bare = List.filled(across * down, false), pending: List<(Int, Int)> = [(0, 0)]
  while pending.pop() is some((x, y)) {
    if not (0 <= x < across and 0 <= y < down) { continue }
    if is_bare[y * across + x] or not uninked.is_bare[y * across + x] { continue }
    is_bare[y * across + x] = true
    pending += [(x - 1, y), (x + 1, y), (x, y - 1), (x, y + 1)]
  }

  Ground { is_bare }
}

// A line that ends about where it began is colored in, and so it counts as closed.
pub fn Ground.add(edit self, strokes: [Stroke]) {
  for stroke in strokes {
    points = stroke.points
    for i, point in points { @add_line(points[max(i - 1, 0)], point) }
    if stroke.is_loop() { @add_line(points[points.size - 1], points[0]) }
  }
}

fn Ground.add_line(edit self, from: Point, to: Point) {
  require is_on_cloth(from) and is_on_cloth(to)

  steps = max((to.x - from.x).abs(), (to.y - from.y).abs()) / cell_size + 1
  for step in 0..=steps {
    column = cell_of(from.x + (to.x - from.x) * step / steps)
    row = cell_of(from.y + (to.y - from.y) * step / steps)

    // The steps are under a cell apart, so all that's in reach is within two cells of one of them.
    for y in row - 2..=row + 2 {
      for x in column - 2..=column + 2 {
        middle = Point { x: middle_of(x), y: middle_of(y) }
        @is_bare[y * across + x] = @is_bare[y * across + x]
          and not curves.is_near_line(from.vector(), to.vector(), middle.vector(), ink_reach)
      }
    }
  }
}

// How far the bare cloth goes in every direction from a point, to within a cell or so, looking no
// further than `most`. The cloth's edges don't count.
pub fn Ground.room_at(self, at: Point, most: Int) -> F64 {
  var nearest = most * most
  for y in cell_of(max(at.y - most, 0))..min(cell_of(at.y + most) + 1, down) {
    for x in cell_of(max(at.x - most, 0))..min(cell_of(at.x + most) + 1, across) {
      if @is_bare[y * across + x] { continue }
      (dx, dy) = (middle_of(x) - at.x, middle_of(y) - at.y)
      nearest = min(nearest, dx * dx + dy * dy)
    }
  }

  F64(nearest).sqrt()
}
