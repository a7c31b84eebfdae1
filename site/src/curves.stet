// Curves, as paths of points that are close enough together to look smooth.
import ./promised
import ./vector { Vector }

const step_length = 22.0

// Follows `point_at` from 0 to 1, in steps that suit a curve of about this length.
pub fn trace_curve(length: F64, point_at: fn(F64) -> Vector) -> List<Vector> {
  claim result.size > 8

  steps = (length / step_length).ceil().to_int_clamped(8, 400)
  List.filled_by(steps + 1, step => point_at(F64(step) / F64(steps)))
}

pub fn bezier(from: Vector, pull: Vector, push: Vector, to: Vector) -> List<Vector> {
  claim same as promised.bezier
  claim result.size > 8

  trace_curve(length([from, pull, push, to]), t => {
    u = 1.0 - t
    from * (u * u * u) + pull * (3.0 * u * u * t) + push * (3.0 * u * t * t) + to * (t * t * t)
  })
}

// A curve that leans toward one point on its way.
pub fn bow(from: Vector, lean: Vector, to: Vector) -> List<Vector> {
  claim same as promised.bow

  bezier(from, from.toward(lean, 2.0 / 3.0), to.toward(lean, 2.0 / 3.0), to)
}

pub fn arc(center: Vector, radius: F64, from: F64, sweep: F64) -> List<Vector> {
  claim same as promised.arc

  // Small circles need more points for their length than other curves do.
  trace_curve(sweep * (radius + 30.0), t => center + Vector { x: radius }.turned(from + sweep * t))
}

pub fn length(path: [Vector]) -> F64 {
  claim same as promised.path_length

  var total = 0.0
  for i in 1..path.size { total += path[i - 1].distance_to(path[i]) }
  total
}

// Rounds off a path's corners, and leaves its ends where they are.
pub fn smoothed(path: [Vector]) -> List<Vector> {
  claim same as promised.smoothed

  if path.size < 3 { return path }
  var smooth: List<Vector> = [path[0]]
  for i in 1..path.size - 1 {
    (from, corner, to) =
      (path[i].toward(path[i - 1], 0.5), path[i], path[i].toward(path[i + 1], 0.5))
    steps = (from.distance_to(to) / step_length).ceil().to_int_clamped(2, 40)
    for step in 0..steps {
      t = F64(step) / F64(steps)
      smooth.push(from.toward(corner, t).toward(corner.toward(to, t), t))
    }
  }

  smooth + [path[path.size - 1]]
}

pub fn passes_near(path: [Vector], spot: Vector, reach: F64) -> Bool {
  any i in 0..path.size { is_near_line(path[max(i - 1, 0)], path[i], spot, reach) }
}

pub fn is_near_line(from: Vector, to: Vector, spot: Vector, reach: F64) -> Bool {
  nearest_between(from, to, spot).distance_to(spot) <= reach
}

fn nearest_between(from: Vector, to: Vector, spot: Vector) -> Vector {
  (way, offset) = ((to - from).unit(), spot - from)
  from + way * (way.x * offset.x + way.y * offset.y).clamp(0.0, from.distance_to(to))
}
