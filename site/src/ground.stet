// The bare cloth around a drawing. Cloth isn't bare if it has ink, or if ink shuts it in, whether
// that's one line or several.
import ./cloth { Point, Stroke }
import ./drawing { is_on_cloth }
import ./grid { Grid }

const cell_size = 10

// A cell has ink if its middle is this near a line. A line is 19 thick, so a step from one middle
// to the next can't pass over any of it without an end that's within 11. The rest closes a crack
// that's too thin to see.
const ink_reach = 13

pub type Ground { taken: Grid }

pub fn Ground.around(picture: [Stroke]) -> Ground {
  var ground = Ground { taken: Grid(0, cloth.picture_width, cell_size) }
  ground.add(picture)
  ground.taken.fill_in()
  ground
}

// A line that ends about where it began is colored in, and so it counts as closed.
pub fn Ground.add(edit self, strokes: [Stroke]) {
  // This keeps the grid's border bare, so that the outside goes all the way round.
  require strokes.all(stroke => stroke.points.all(point => is_on_cloth(point)))

  for stroke in strokes {
    points = stroke.points
    @taken.add_stroke(stroke, ink_reach)
    if stroke.is_loop() {
      @taken.add_line(points[points.size - 1], points[0], ink_reach)
    }
  }
}

// How far the bare cloth goes in every direction from a point, to within a cell or so, looking no
// further than `most`. The cloth's edges don't count.
pub fn Ground.room_at(self, at: Point, most: Int) -> F64 {
  ink = @taken.nearest_ink(at.vector(), most) else return F64(most)
  (dx, dy) = (ink.x - at.x, ink.y - at.y)
  F64(dx * dx + dy * dy).sqrt()
}
