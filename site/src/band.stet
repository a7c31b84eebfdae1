// The cloth between two creases, as a place to doodle. It knows where its ink is, so that doodles
// can be put in the gaps.
import random { Rng }
import ./cloth { Point, Stroke }
import ./grid { Grid }
import ./vector { Vector }

const cell_size = 25

// Keeps a line's thickness from spilling onto the secret.
const side_margin = 14.0
const hem_margin = 20.0

// A doodle that needs room keeps this far from the middle of any cell that has ink.
const ink_margin = 40.0

pub type Band { pub readonly left: F64, pub readonly right: F64, ink: Grid }

pub fn Band.new(left: Int, right: Int) -> Band {
  Band { left: F64(left), right: F64(right), ink: Grid(left, right, cell_size) }
}

pub fn Band.width(self) -> F64 { @right - @left }

// Only the strokes' points are noted, and not the lines between them.
pub fn Band.note_ink(edit self, strokes: [Stroke]) {
  for stroke in strokes {
    for point in stroke.points { @ink.add_point(point) }
  }
}

pub fn Band.holds(self, stroke: Stroke) -> Bool {
  stroke.points.all(point => @room_to_edge(point.vector()) > 0.0)
}

// The share of a stroke that would run over or beside other ink.
pub fn Band.crowding(self, stroke: Stroke) -> F64 {
  F64(stroke.points.count(point => @is_near_ink(point))) / F64(stroke.points.size)
}

fn Band.is_near_ink(self, point: Point) -> Bool {
  steps = [-cell_size, 0, cell_size]
  steps.any(dx => steps.any(dy => @ink.has_ink_at(Point { x: point.x + dx, y: point.y + dy })))
}

fn Band.room_to_edge(self, at: Vector) -> F64 {
  across = min(at.x - @left, @right - at.x) - side_margin
  min(across, min(at.y, F64(cloth.height) - at.y) - hem_margin)
}

// The radius of the largest circle that fits here without touching an edge or any ink.
pub fn Band.room_at(self, at: Vector) -> F64 {
  to_edge = @room_to_edge(at)
  ink = @ink.nearest_ink(at, (to_edge + ink_margin).ceil().to_int_clamped(0, cloth.height))
    else return to_edge
  min(to_edge, at.distance_to(ink.vector()) - ink_margin)
}

// The nearest point that's at least `margin` inside the band.
pub fn Band.inside(self, at: Vector, margin: F64) -> Vector {
  Vector {
    x: at.x.clamp(@left + margin, @right - margin),
    y: at.y.clamp(margin, F64(cloth.height) - margin),
  }
}

// The emptiest of a few spots between two heights.
pub fn Band.quiet_spot(self, top: F64, bottom: F64, margin: F64, edit rng: Rng) -> Vector {
  var spots = List<Vector>()
  for _ in 0..8 {
    spot = Vector { x: between(@left, @right, edit rng), y: between(top, bottom, edit rng) }
    spots.push(@inside(spot, margin))
  }

  spots.max_by(spot => @room_at(spot).round().to_int_clamped()) else panic("there are eight spots")
}

pub fn between(low: F64, high: F64, edit rng: Rng) -> F64 { low + (high - low) * rng.float() }
