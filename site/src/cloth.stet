// What's printed on the cloth. Lengths are in threads, which are whole, so that two columns can be
// compared exactly.
import ./vector { Vector }

pub const column_width = 100
pub const height = 2000

// Inks are printed in this order, so the later ones lie on top.
pub table Ink | label: Str    | color: Literal | wash: Str {
  kelp        | "Kelp green"  | "#1f8a62"      | "#b5e0c4"
  sky         | "Bubble blue" | "#3f9fd8"      | "#cdeafa"
  gold        | "Duck yellow" | "#eba417"      | "#ffe59a"
  coral       | "Coral red"   | "#e5573f"      | "#fcc6b8"
  navy        | "Deep navy"   | "#24406e"      | "#b9cbec"
}

// The inks only show their colors when they're wet. On a dry curtain, all but the blue look like
// kelp, or the secret would stand out.
pub fn Ink.dry(self) -> Ink {
  if self == :sky { :sky } else { :kelp }
}

pub data Point { x: Int, y: Int }

pub fn Point.near(vector: Vector) -> Point {
  Point { x: vector.x.round().to_int_clamped(), y: vector.y.round().to_int_clamped() }
}

pub fn Point.vector(self) -> Vector { Vector { x: F64(@x), y: F64(@y) } }

pub data Stroke { ink: Ink, points: List<Point> }

pub fn Stroke.through(ink: Ink, path: [Vector]) -> Stroke {
  Stroke { ink, points: path.map(vector => Point.near(vector)) }
}

pub fn Stroke.path(self) -> List<Vector> { @points.map(point => point.vector()) }

// Whether it ends about where it began, and so has an inside that can be colored.
pub fn Stroke.is_loop(self) -> Bool {
  @points.size > 2 and @points[0].vector().distance_to(@points[@points.size - 1].vector()) < 90.0
}

// Where a line runs off the side of a column, in its dry ink. `fall` is how far it would drop in a
// column's width, going to the right.
pub data LineEnd { ink: Ink, y: Int, fall: Int = 0 }

// One upright strip of the print. Its strokes are measured from its own left side.
pub data Column {
  strokes: List<Stroke> = [],
  left_ends: List<LineEnd> = [],
  right_ends: List<LineEnd> = [],
}

// Cuts a drawing into columns, and drops whatever lies to either side of them.
pub fn cut_into_columns(strokes: [Stroke], count: Size) -> List<Column> {
  claim result.size == count

  var columns = List.filled(count, Column {})
  for stroke in strokes { print_stroke(edit columns, stroke) }
  columns
}

fn print_stroke(edit columns: [Column], stroke: Stroke) {
  var last = stroke.points.first() else return
  var column = column_of(last), piece: List<Point> = [last]
  for point in stroke.points[1..] {
    while column != column_of(point) {
      next = if column < column_of(point) { column + 1 } else { column - 1 }
      crease = max(column, next)
      end = crossing(stroke.ink.dry(), last, point, crease * column_width)
      add_ends(edit columns, crease, end)

      on_crease = Point { x: crease * column_width, y: end.y }
      add_piece(edit columns, column, stroke.ink, piece + [on_crease])
      piece = [on_crease]
      column = next
    }

    piece.push(point)
    last = point
  }

  add_piece(edit columns, column, stroke.ink, piece)
}

// A point that's exactly on a crease belongs to the column on its right.
fn column_of(point: Point) -> Int { point.x.floor_div(column_width) }

fn crossing(ink: Ink, from: Point, to: Point, x: Int) -> LineEnd {
  (run, drop) = (to.x - from.x, to.y - from.y)
  LineEnd { ink, y: from.y + drop * (x - from.x) / run, fall: drop * column_width / run }
}

fn add_ends(edit columns: [Column], crease: Int, end: LineEnd) {
  if 0 < crease <= columns.size { columns[crease - 1].right_ends.push(end) }
  if 0 <= crease < columns.size { columns[crease].left_ends.push(end) }
}

fn add_piece(edit columns: [Column], column: Int, ink: Ink, piece: [Point]) {
  if not (0 <= column < columns.size) { return }
  points = piece.map(point => Point { x: point.x - column * column_width, y: point.y })
  columns[column].strokes.push(Stroke { ink, points })
}
