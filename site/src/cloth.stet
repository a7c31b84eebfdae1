// What's printed on the cloth. Lengths are in threads, which are whole, so that two columns can be
// compared exactly.
import ./promised
import ./tracing {
  Line, Spot, ends_at, has_ends_of, has_ink_of, heights, joins, line_between, lines_in, lines_of,
  parts_in,
}
import ./vector { Vector }

part proofs/cloth

pub const column_width = 100
pub const height = 2000

// Every picture is this many columns wide, and so is the rail.
pub const rail_width = 24

// The same width in threads.
pub const picture_width = rail_width * column_width

// Inks are printed in this order, so the later ones lie on top.
pub table Ink | label: Str    | color: Literal | wash: Str {
  kelp        | "Kelp green"  | "#1f8a62"      | "#b5e0c4"
  sky         | "Bubble blue" | "#3f9fd8"      | "#cdeafa"
  gold        | "Duck yellow" | "#eba417"      | "#ffe59a"
  coral       | "Coral red"   | "#e5573f"      | "#fcc6b8"
  navy        | "Deep navy"   | "#24406e"      | "#b9cbec"
}

// The inks only show their colors when they're wet. On a dry curtain, all but the blue look like
// kelp, or the secret would stand out.
pub fn Ink.dry(self) -> Ink {
  if self == :sky { :sky } else { :kelp }
}

pub data Point { x: Int, y: Int }

// No stroke goes further than this, which is far off any cloth, so that sums can't overflow.
pub const reach = 1000000

pub fn Point.is_in_reach(self) -> Bool { -reach <= @x <= reach and -reach <= @y <= reach }

pub fn Point.near(vector: Vector) -> Point {
  claim result.is_in_reach()

  Point {
    x: vector.x.round().to_int_clamped(-reach, reach),
    y: vector.y.round().to_int_clamped(-reach, reach),
  }
}

pub fn Point.vector(self) -> Vector { Vector { x: F64(@x), y: F64(@y) } }

pub data Stroke { ink: Ink, points: List<Point> } where points.all(point => point.is_in_reach())

pub fn Stroke.through(ink: Ink, path: [Vector]) -> Stroke {
  claim same as promised.through

  Stroke { ink, points: path.map(vector => Point.near(vector)) }
}

pub fn Stroke.path(self) -> List<Vector> { @points.map(point => point.vector()) }

// Whether it ends about where it began, and so has an inside that can be colored.
pub fn Stroke.is_loop(self) -> Bool {
  @points.size > 2 and @points[0].vector().distance_to(@points[@points.size - 1].vector()) < 90.0
}

// Where a line runs off the side of a column, in its dry ink. `fall` is how far it would drop in a
// column's width, going to the right.
pub data LineEnd { ink: Ink, y: Int, fall: Int = 0 } where -reach <= y <= reach

// One upright strip of the print. Its strokes are measured from its own left side.
pub data Column {
  strokes: List<Stroke> = [],
  left_ends: List<LineEnd> = [],
  right_ends: List<LineEnd> = [],
}

// Cuts a drawing into columns, and drops whatever lies to either side of them.
pub fn cut_into_columns(strokes: [Stroke], count: Size) -> List<Column> {
  claim never panics
  claim terminates
  claim result.size == count
  claim every place, column in result { has_ink_of(column, place, lines_in(strokes, 0)) }
  claim every place, column in result { has_ends_of(column, place, lines_in(strokes, 0)) }

  var columns = List.filled(count, Column {})
  for done, stroke in strokes {
    invariant every place, column in columns {
      has_ink_of(column, place, lines_in(strokes[..done], 0))
    }

    invariant every place, column in columns {
      has_ends_of(column, place, lines_in(strokes[..done], 0))
    }

    print_stroke(edit columns, stroke)
  }

  columns
}

fn print_stroke(edit columns: [Column], stroke: Stroke) {
  claim never panics
  claim has_gained(old columns, nothing_pending(), columns, nothing_pending(), lines_of(stroke, 0))

  (ink, points) = (stroke.ink, stroke.points)
  var last = points.first() else return
  var piece: List<Point> = [last]
  for at in 1..points.size {
    invariant last == points[at - 1] and piece.last() == last and (piece.size == 1) == (at == 1)
    invariant is_piece_in(piece, column_of(last))
    invariant has_gained(
      old columns,
      nothing_pending(),
      columns,
      pending(ink, piece, last),
      joins(ink, points[..at], 0),
    )

    print_line(edit columns, edit piece, ink, last, points[at])
    last = points[at]
  }

  add_piece(edit columns, column_of(last), ink, piece)
}

// Carries a stroke on to its next point. `piece` is its part in the column that it has got to.
fn print_line(edit columns: [Column], edit piece: List<Point>, ink: Ink, from: Point, to: Point) {
  proved require piece.last() == from and to.is_in_reach()
  proved require is_piece_in(piece, column_of(from))
  spec line = line_between(ink, from, to, 0)
  spec was = pending(ink, old piece, from)
  claim never panics
  claim piece.size > 1 and piece.last() == to and is_piece_in(piece, column_of(to))
  claim has_gained(old columns, was, columns, pending(ink, piece, to), [line])

  var column = column_of(from)
  while column != column_of(to) {
    decreases (column_of(to) - column).abs()
    invariant was.column <= column <= column_of(to) or column_of(to) <= column <= was.column
    invariant if column == was.column {
      piece == old piece
    } else {
      is_entry(piece, line, was.column, column)
    }

    invariant is_piece_in(piece, column)
    invariant has_ink_up_to(old columns, was, columns, line, column)
    invariant has_ends_between(old columns, columns, line, was.column, column)

    next = if column < column_of(to) { column + 1 } else { column - 1 }
    crease = max(column, next)
    end = crossing(ink.dry(), from, to, crease * column_width)
    add_ends(edit columns, crease, end)

    on_crease = Point { x: crease * column_width, y: end.y }
    add_piece(edit columns, column, ink, piece + [on_crease])
    piece = [on_crease]
    column = next
  }

  piece.push(to)
}

// A point that's exactly on a crease belongs to the column on its right.
fn column_of(point: Point) -> Int { point.x.floor_div(column_width) }

fn crossing(ink: Ink, from: Point, to: Point, x: Int) -> LineEnd {
  proved require from.is_in_reach() and to.is_in_reach()
  proved require from.x != to.x and min(from.x, to.x) <= x <= max(from.x, to.x)
  claim never panics
  claim min(from.y, to.y) <= result.y <= max(from.y, to.y)

  (run, drop) = (to.x - from.x, to.y - from.y)
  LineEnd { ink, y: from.y + drop * (x - from.x) / run, fall: drop * column_width / run }
}

fn add_ends(edit columns: [Column], crease: Int, end: LineEnd) {
  if 0 < crease <= columns.size { columns[crease - 1].right_ends.push(end) }
  if 0 <= crease < columns.size { columns[crease].left_ends.push(end) }
}

fn add_piece(edit columns: [Column], column: Int, ink: Ink, piece: [Point]) {
  proved require is_piece_in(piece, column)
  claim never panics
  claim has_added(old columns, columns, column, lines_of(Stroke { ink, points: piece }, 0))

  if not (0 <= column < columns.size) { return }
  points = piece.map(point => Point { x: point.x - column * column_width, y: point.y })
  proof joins_moved(ink, points, piece, column * column_width)
  columns[column].strokes.push(Stroke { ink, points })
}
