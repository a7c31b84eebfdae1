// What a link's marks draw, and which strips it hides, as they were when links were promised never
// to change. It's only for claims, which prove that the page still does the same. So never edit it,
// or have it call the page's code. For doodles that look different, give them motifs of their own.
import math { pi, tau }
import random { Rng }
import ./cloth { Column, Ink, Point, Stroke }
import ./disguise { PleatCount }
import ./drawing { Mark }
import ./pleating { Pleating }
import ./vector { Vector }

// A link's numbers are measured on this cloth.
claim cloth.column_width == 100 and disguise.rail_width == 24

// Whether these are the pleats, and this the width of cloth, that a secret's columns are to get.
pub spec fn is_solution(
  solution: Pleating,
  secret: [Column],
  count: PleatCount,
  seed: Int,
) -> Bool {
  (cuts, depths) = cuts_and_depths(secret, count, seed)
  solution.cloth_width == 24 + 2 * depths.sum() and has_pleats(solution, cuts, depths, cuts.size)
}

// Whether it has a pleat at each of the first `count` cuts, and no others.
pub spec fn has_pleats(solution: Pleating, cuts: [Int], depths: [Int], count: Int) -> Bool {
  solution.pleats.size == count
    and count <= cuts.size
    and count <= depths.size
    and every i in 0..count {
      solution.pleats.any(
        pleat => pleat.start == cuts[i] + 2 * depths[..i].sum() and pleat.depth == depths[i]
      )
    }
}

pub fn cuts_and_depths(secret: [Column], count: PleatCount, seed: Int) -> (List<Int>, List<Int>) {
  var rng = random.new(seed)
  cuts = choose_cuts(secret, count, edit rng)
  if cuts.is_empty() { return ([], []) }
  (cuts, choose_depths(cuts.size, edit rng))
}

pub fn choose_cuts(secret: [Column], count: PleatCount, edit rng: Rng) -> List<Int> {
  var cuts = List<Int>()
  for share in 1..=count {
    even_spot = 3 + (2 * share - 1) * (secret.size - 6) / (2 * count)
    var choices = List<(Int, Int)>()
    for crease in 1..secret.size {
      lines = secret[crease].left_ends.size
      if lines == 0 or cuts.any(cut => (cut - crease).abs() < 2) { continue }
      appeal = -(lines - 6).abs() - 3 * (crease - even_spot).abs() + rng.below(4)
      choices.push((appeal, crease))
    }

    (_, best) = choices.max() else break
    cuts.push(best)
  }

  cuts.sorted()
}

pub fn choose_depths(count: PleatCount, edit rng: Rng) -> List<Int> {
  var depths = List.filled(count, 2)
  for _ in 0..min(count + 2, 15 - 2 * count) {
    at = rng.below(count)
    depths[at] = min(depths[at] + 1, 4)
  }

  depths
}

pub fn picture(marks: [Mark]) -> List<Stroke> { marks.flat_map(mark => strokes(mark)) }

pub fn strokes(mark: Mark) -> List<Stroke> {
  from = vector(mark.points[0])
  drag = vector(mark.points[mark.points.size - 1]) - from
  is_click = length(drag) < 45.0
  whole: List<Stroke> = match mark.shape {
    :line => [through(mark.ink, smoothed(mark.points.map(point => vector(point))))]
    :bubble => bubble(mark.ink, from, if is_click { 95.0 } else { length(drag) })
    :seaweed => seaweed(mark.ink, from, from + (if is_click { Vector { y: -650.0 } } else { drag }))
    :fish => fish(mark.ink, from, if is_click { Vector { x: 125.0 } } else { drag })
  }

  whole.map(stroke => Stroke {
    ink: stroke.ink,
    points: stroke.points.map(point => Point {
      x: point.x.clamp(10, 2390),
      y: point.y.clamp(10, 1990),
    }),
  })
}

pub fn smoothed(path: [Vector]) -> List<Vector> {
  if path.size < 3 { return path }
  var smooth: List<Vector> = [path[0]]
  for i in 1..path.size - 1 {
    (from, corner, to) =
      (toward(path[i], path[i - 1], 0.5), path[i], toward(path[i], path[i + 1], 0.5))
    steps = (length(to - from) / 22.0).ceil().to_int_clamped(2, 40)
    for step in 0..steps {
      t = F64(step) / F64(steps)
      smooth.push(toward(toward(from, corner, t), toward(corner, to, t), t))
    }
  }

  smooth + [path[path.size - 1]]
}

pub fn bubble(ink: Ink, center: Vector, radius: F64) -> List<Stroke> {
  rim = through(ink, arc(center, radius, 0.0, tau))
  if radius < 60.0 { return [rim] }
  [rim, through(ink, arc(center, radius * 0.58, pi * 1.08, pi * 0.36))]
}

pub fn seaweed(ink: Ink, root: Vector, tip: Vector) -> List<Stroke> {
  reach = length(tip - root)
  sideways = across(unit(tip - root))
  stalk =
    trace_curve(reach, t => toward(root, tip, t) + sideways * (55.0 * (t * reach / 95.0).sin()))
  [through(ink, stalk)] + leaves_along(ink, stalk)
}

pub fn leaves_along(ink: Ink, stalk: [Vector]) -> List<Stroke> {
  var leaves = List<Stroke>(), since_last = 0.0, lean = 0.85
  for i in 1..stalk.size {
    growth = stalk[i] - stalk[i - 1]
    since_last += length(growth)
    if since_last < 150.0 { continue }
    leaves.push(leaf(ink, stalk[i], turned(unit(growth), lean) * 170.0))
    since_last = 0.0
    lean = -lean
  }

  leaves
}

pub fn leaf(ink: Ink, base: Vector, reach: Vector) -> Stroke {
  (middle, tip, bulge) = (base + reach * 0.55, base + reach, across(reach) * 0.42)
  through(ink, bow(base, middle + bulge, tip) + bow(tip, middle - bulge, base))
}

pub fn fish(ink: Ink, center: Vector, heading: Vector) -> List<Stroke> {
  (nose, tail, side) = (center + heading, center - heading * 0.85, across(heading))
  top = bow(nose, center + heading * 0.2 + side * 1.15, tail - side * 0.42)
  belly = bow(tail + side * 0.42, center + heading * 0.2 - side * 1.15, nose)
  eye = center + heading * 0.5
  [through(ink, top + belly), through(ink, [eye, eye])]
}

fn trace_curve(reach: F64, point_at: fn(F64) -> Vector) -> List<Vector> {
  steps = (reach / 22.0).ceil().to_int_clamped(8, 400)
  List.filled_by(steps + 1, step => point_at(F64(step) / F64(steps)))
}

pub fn arc(center: Vector, radius: F64, from: F64, sweep: F64) -> List<Vector> {
  trace_curve(sweep * (radius + 30.0), t => center + turned(Vector { x: radius }, from + sweep * t))
}

pub fn bow(from: Vector, lean: Vector, to: Vector) -> List<Vector> {
  bezier(from, toward(from, lean, 2.0 / 3.0), toward(to, lean, 2.0 / 3.0), to)
}

pub fn bezier(from: Vector, pull: Vector, push: Vector, to: Vector) -> List<Vector> {
  trace_curve(path_length([from, pull, push, to]), t => {
    u = 1.0 - t
    from * (u * u * u) + pull * (3.0 * u * u * t) + push * (3.0 * u * t * t) + to * (t * t * t)
  })
}

pub fn path_length(path: [Vector]) -> F64 {
  var total = 0.0
  for i in 1..path.size { total += length(path[i] - path[i - 1]) }
  total
}

pub fn through(ink: Ink, path: [Vector]) -> Stroke {
  Stroke { ink, points: path.map(spot => Point { x: rounded(spot.x), y: rounded(spot.y) }) }
}

fn rounded(threads: F64) -> Int { threads.round().to_int_clamped(-1000000, 1000000) }
fn vector(point: Point) -> Vector { Vector { x: F64(point.x), y: F64(point.y) } }
fn length(way: Vector) -> F64 { way.x.hypot(way.y) }
fn toward(from: Vector, to: Vector, share: F64) -> Vector { from + (to - from) * share }
fn across(way: Vector) -> Vector { Vector { x: -way.y, y: way.x } }

fn unit(way: Vector) -> Vector {
  if length(way) == 0.0 { Vector { x: 1.0 } } else { way / length(way) }
}

fn turned(way: Vector, angle: F64) -> Vector {
  Vector {
    x: way.x * angle.cos() - way.y * angle.sin(),
    y: way.x * angle.sin() + way.y * angle.cos(),
  }
}
