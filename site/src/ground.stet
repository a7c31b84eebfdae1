// The bare cloth around a drawing, as a grid of small cells. A cell isn't bare if it has ink, or if
// ink shuts it in, whether that's one line or several.
import ./cloth { Point, Stroke }
import ./disguise { rail_width }
import ./drawing { is_on_cloth }

// This is about half of a line's thickness, so any gap that can be seen lets the outside in.
const cell_size = 10

// Ink keeps a cell's width from the cloth's edges, so the grid's border is always bare.
const across = rail_width * cloth.column_width / cell_size + 1
const down = cloth.height / cell_size + 1

pub type Ground { is_bare: List<Bool> } where is_bare.size == across * down

pub fn Ground.around(picture: [Stroke]) -> Ground {
  var uninked = Ground { is_bare: List.filled(across * down, true) }
  uninked.add(picture)

  // What's outside is whatever can be reached from a corner without crossing ink.
  var is_bare = List.filled(across * down, false), pending: List<(Int, Int)> = [(0, 0)]
  while pending.pop() is some((x, y)) {
    if not (0 <= x < across and 0 <= y < down) { continue }
    if is_bare[y * across + x] or not uninked.is_bare[y * across + x] { continue }
    is_bare[y * across + x] = true
    pending += [(x - 1, y), (x + 1, y), (x, y - 1), (x, y + 1)]
  }

  Ground { is_bare }
}

// A line that ends about where it began is colored in, and so it counts as closed.
pub fn Ground.add(edit self, strokes: [Stroke]) {
  for stroke in strokes {
    points = stroke.points
    for i, point in points { @add_line(points[max(i - 1, 0)], point) }
    if stroke.is_loop() { @add_line(points[points.size - 1], points[0]) }
  }
}

fn Ground.add_line(edit self, from: Point, to: Point) {
  require is_on_cloth(from) and is_on_cloth(to)

  steps = max((to.x - from.x).abs(), (to.y - from.y).abs()) / cell_size + 1
  for step in 0..=steps {
    x = from.x + (to.x - from.x) * step / steps
    y = from.y + (to.y - from.y) * step / steps
    @is_bare[y / cell_size * across + x / cell_size] = false
  }
}

// How far the bare cloth goes in every direction from a point, to within a cell or so, looking no
// further than `most`. The cloth's edges don't count.
pub fn Ground.room_at(self, at: Point, most: Int) -> F64 {
  var nearest = most * most
  for y in max(at.y - most, 0) / cell_size..min((at.y + most) / cell_size + 1, down) {
    for x in max(at.x - most, 0) / cell_size..min((at.x + most) / cell_size + 1, across) {
      if @is_bare[y * across + x] { continue }
      (dx, dy) = (x * cell_size + cell_size / 2 - at.x, y * cell_size + cell_size / 2 - at.y)
      nearest = min(nearest, dx * dx + dy * dy)
    }
  }

  F64(nearest).sqrt()
}
