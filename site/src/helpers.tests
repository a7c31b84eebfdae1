import math { tau }
import ./cloth { Ink, Point }
import ./cuts { Cut }
import ./drawing { Drawing, Mark, Shape }
import ./gesture { Tool }
import ./pleating { Pleat, Pleating }
import ./sketch { Sketch }
import ./vector { Vector }

// A pleating from each pleat's start and depth.
pub fn pleated(cloth_width: Size, pleats: [(Int, Int)]) -> Pleating {
  var pleating = Pleating.flat(cloth_width)
  for (start, depth) in pleats {
    if not pleating.pinch(Pleat { start, depth }) { panic("the test's pleats don't fit") }
  }

  pleating
}

// A spot on the easel or a little off it. Generated numbers are mostly small, so a spot is made of
// a crease, a row, and a small offset that often leaves it on or beside the crease.
pub type Crease = Int where -1 <= it <= 25
pub type Row = Int where -1 <= it <= 21
pub type Offset = Int where -50 <= it <= 50
pub data HandSpot { crease: Crease, row: Row, right: Offset, down: Offset }

// Where a hand goes while it's pressed.
pub type Swipe = List<HandSpot> where 1 <= it.size <= 6

// One press of the pen or a stamp. If it goes nowhere, it's a click.
pub data Press { shape: Shape, ink: Ink, from: HandSpot, path: List<HandSpot> } where path.size <= 6
pub type Presses = List<Press> where it.size <= 8

pub const pen = Tool.draw(:line, :navy)

pub fn at(x: Int, y: Int) -> Vector { Point { x, y }.vector() }

// Presses, goes along a path, and lets go.
pub fn use_tool(edit sketch: Sketch, tool: Tool, path: [Vector]) {
  sketch.begin(tool, path[0])
  for spot in path[1..] { sketch.move_to(spot) }
  sketch.finish()
}

// What the studio makes of these presses.
pub fn drawn(presses: [Press]) -> Drawing {
  var sketch = Sketch(Drawing.blank())
  for press in presses {
    path = ([press.from] + press.path).map(spot => spot.point().vector())
    use_tool(edit sketch, :draw(press.shape, press.ink), path)
  }

  sketch.drawing()
}

pub fn HandSpot.point(self) -> Point { Point { x: 100 * @crease + @right, y: 100 * @row + @down } }

pub fn points_at(pairs: [(Int, Int)]) -> List<Point> { pairs.map(((x, y)) => Point { x, y }) }

pub fn mark_of(shape: Shape, ink: Ink, pairs: [(Int, Int)]) -> Mark {
  Mark { shape, ink, points: points_at(pairs) }
}

pub fn drawing_of(marks: [Mark]) -> Drawing {
  Drawing.of(marks) else panic("the test's marks need too much ink")
}

// A drawing of navy pen lines, each through its points.
pub fn penned(lines: [List<(Int, Int)>]) -> Drawing {
  drawing_of(lines.map(line => mark_of(:line, :navy, line)))
}

// Its longer line crosses creases 3 to 21, and its shorter one creases 3 to 12.
pub fn wedge() -> Drawing {
  penned([[(250, 300), (2150, 1100)], [(250, 1800), (1250, 1300)]])
}

// The wedge with Pleats at 1, as the page cuts it, and with three cuts by hand.
pub const wedge_code = "ABABAAAAAAACAAAEAAACD6EshmRMAAAEAAACD6cITiUU"
pub const cut_wedge_code = "ACABAAAAAAACAAAEAAACD6EshmRMAAAEAAACD6cITiUUADAFACAMAEASAD"

pub fn flipped_wedge() -> Drawing {
  penned([[(2150, 300), (250, 1100)], [(2150, 1800), (1150, 1300)]])
}

// Cuts from each one's crease and depth.
pub fn cuts_at(cuts: [(Int, Int)]) -> List<Cut> {
  cuts.map(((crease, depth)) => Cut { crease, depth })
}

// A pen's path round a circle of radius 500 in the middle of the cloth. One turn closes it.
pub fn circle(turns: F64) -> List<(Int, Int)> {
  List.filled_by(61, step => {
    point = Point.near(Vector { x: 500.0 }.turned(tau * turns * F64(step) / 60.0))
    (1200 + point.x, 1000 + point.y)
  })
}

// Lines along the top edge that take all but 2360 threads of the ink, and dots that take 30 each.
pub fn inky(dots: Int) -> Drawing {
  penned(List.filled_by(81 + dots, i => if i < 81 { [(10, 10), (2390, 10)] } else { [(10, 10)] }))
}

// As many lines right across the cloth as there's ink for.
pub fn level_lines() -> Drawing {
  penned(List.filled_by(81, i => [(10, 20 + 24 * i), (2390, 20 + 24 * i)]))
}
