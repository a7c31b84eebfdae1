// A hidden strip while it's being doodled on. It knows where its ink is, so that doodles can be put
// in the gaps.
import random { Rng }
import ./cloth { Point, Stroke }
import ./smudge { Smudge, cell_size }
import ./vector { Vector }

// Keeps a line's thickness from spilling onto the secret.
const side_margin = 14.0
const hem_margin = 20.0

pub type Strip {
  pub readonly left: F64,
  pub readonly right: F64,
  pub readonly strokes: List<Stroke> = [],
  inked_cells: Set<Point> = Set(),
}

pub fn Strip.new(left: Int, right: Int) -> Strip { Strip { left: F64(left), right: F64(right) } }

pub fn Strip.width(self) -> F64 { @right - @left }

pub fn Strip.add(edit self, strokes: [Stroke]) {
  for stroke in strokes {
    @strokes.push(stroke)
    for point in stroke.points { @inked_cells.add(cell_of(point)) }
  }
}

// Adds a stalk, with those of its leaves that have room to grow.
pub fn Strip.add_plant(edit self, stalk: Stroke, leaves: [Stroke]) {
  roomy = leaves.filter(leaf => @holds(leaf) and @crowding(leaf) < 0.1)
  @add([stalk] + roomy)
}

pub fn Strip.holds(self, stroke: Stroke) -> Bool {
  stroke.points.all(point => @room_to_edge(point.vector()) > 0.0)
}

// The share of a stroke that would run over or beside other ink.
pub fn Strip.crowding(self, stroke: Stroke) -> F64 {
  F64(stroke.points.count(point => @is_near_ink(point))) / F64(stroke.points.size)
}

fn Strip.is_near_ink(self, point: Point) -> Bool {
  steps = [-cell_size, 0, cell_size]
  steps.any(dx => steps.any(dy => @inked_cells.has(cell_of(Point {
    x: point.x + dx,
    y: point.y + dy,
  }))))
}

// Whether all of its ink runs over or beside a column's.
pub fn Strip.lies_along(self, smudge: Smudge) -> Bool {
  @inked_cells.all(cell => smudge.covers(cell))
}

// The middle of the grid's cell that holds a point.
fn cell_of(point: Point) -> Point {
  Point {
    x: point.x.floor_div(cell_size) * cell_size + cell_size / 2,
    y: point.y.floor_div(cell_size) * cell_size + cell_size / 2,
  }
}

fn Strip.room_to_edge(self, at: Vector) -> F64 {
  across = min(at.x - @left, @right - at.x) - side_margin
  min(across, min(at.y, F64(cloth.height) - at.y) - hem_margin)
}

// The radius of the largest circle that fits here without touching an edge or any ink.
pub fn Strip.room_at(self, at: Vector) -> F64 {
  var room = @room_to_edge(at)
  for cell in @inked_cells {
    gap = cell.vector() - at
    if gap.y.abs() < room + 40.0 { room = min(room, gap.length() - 40.0) }
  }

  room
}

// The nearest point that's at least `margin` inside the strip.
pub fn Strip.inside(self, at: Vector, margin: F64) -> Vector {
  Vector {
    x: at.x.clamp(@left + margin, @right - margin),
    y: at.y.clamp(margin, F64(cloth.height) - margin),
  }
}

// The emptiest of a few spots between two heights.
pub fn Strip.quiet_spot(self, top: F64, bottom: F64, margin: F64, edit rng: Rng) -> Vector {
  var spots = List<Vector>()
  for _ in 0..8 {
    spot = Vector { x: between(@left, @right, edit rng), y: between(top, bottom, edit rng) }
    spots.push(@inside(spot, margin))
  }

  spots.max_by(spot => @room_at(spot).round().to_int_clamped()) else panic("there are eight spots")
}

pub fn between(low: F64, high: F64, edit rng: Rng) -> F64 { low + (high - low) * rng.float() }
