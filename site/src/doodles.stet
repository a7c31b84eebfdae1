// Invents what's printed on a hidden strip. Every line that was cut is led on into the strip, so
// that nothing on the flat curtain shows where the strip begins or ends.
import math { tau }
import random { Rng }
import ./band { Band, between }
import ./cloth { Column, Ink, LineEnd, Stroke }
import ./curves
import ./motifs
import ./smudge { Smudge }
import ./vector { Vector }

const cloth_height = F64(cloth.height)
const curl_radius = 75.0

// A strip has no room for more vines than this on each side, and seeking it would be slow.
const most_vines = 20

// This many lines make solid ink, so any more go straight across, which is much quicker to paint.
const most_curves = 200

// A stalk is left bare for this many points before a curl, which a leaf would grow into.
const bare_points = 8

// A cut line, where it comes into the strip.
data Loose { ink: Ink, at: Vector, heading: Vector }

// One way to lead a loose end on. It either joins a partner, or finishes in a curl.
data Vine { stalk: List<Vector>, curl: List<Vector> = [], partner: Int? = none }
  where stalk.size > bare_points

spec fn Vine.is_for(self, others: [Loose]) -> Bool {
  if @partner is some(partner) { 0 <= partner < others.size } else { true }
}

fn Vine.stroke(self, ink: Ink) -> Stroke { Stroke.through(ink, @stalk + @curl) }

fn Vine.leaves(self, ink: Ink) -> List<Stroke> {
  bare = if @curl.is_empty() { 0 } else { bare_points }
  motifs.leaves_along(ink, @stalk[..@stalk.size - bare])
}

// A hidden strip while it's being doodled on.
data Strip { band: Band, strokes: List<Stroke> = [] }

fn Strip.add(edit self, strokes: [Stroke]) {
  @band.note_ink(strokes)
  @strokes.extend(strokes)
}

// Adds a stalk, with those of its leaves that have room to grow.
fn Strip.add_plant(edit self, stalk: Stroke, leaves: [Stroke]) {
  roomy = leaves.filter(leaf => @band.holds(leaf) and @band.crowding(leaf) < 0.1)
  @add([stalk] + roomy)
}

// `left` and `right` are the strip's edges, and `ends` are the lines that arrive at both of them.
pub fn fill_strip(left: Int, right: Int, ends: [LineEnd], edit rng: Rng) -> List<Stroke> {
  var strip = Strip { band: Band(left, right) }
  vine_count = min(ends.size, most_vines)
  for i in vine_count..ends.size { carry_across(edit strip, ends[i], i < most_curves, edit rng) }

  var loose = ends[..vine_count].map(end => loose_end(end, strip.band.left, 1.0))
    + ends[..vine_count].map(end => loose_end(end, strip.band.right, -1.0))
  rng.shuffle(edit loose)
  while loose.pop() is some(end) {
    vine = best_vine(end, loose, strip.band, edit rng)
    if vine.partner is some(partner) { _ = loose.swap_remove(partner) }
    has_leaves = end.ink == :kelp and rng.chance(0.85)
    leaves = if has_leaves { vine.leaves(end.ink) } else { [] }
    strip.add_plant(vine.stroke(end.ink), leaves)
  }

  plant_seaweed(edit strip, edit rng)
  fill_gaps(edit strip, edit rng)
  strip.strokes
}

// Adds a bubble to a column of doodles that could pass for one of the secret's. Otherwise a
// pleating that showed it would look right, and still be refused.
pub fn set_apart(edit column: Column, secret: [Smudge], edit rng: Rng) {
  if not secret.any(smudge => lies_along(column, smudge)) { return }
  var band = Band(0, cloth.column_width)
  band.note_ink(column.strokes)
  spot = band.quiet_spot(0.0, cloth_height, band.width() / 2.0, edit rng)
  column.strokes += motifs.bubble(:sky, spot, 35.0)
}

// Whether all of a column's ink runs over or beside another's.
fn lies_along(column: Column, other: Smudge) -> Bool {
  column.strokes.all(stroke => stroke.points.all(point => other.covers(point)))
}

fn loose_end(end: LineEnd, x: F64, inward: F64) -> Loose {
  slope = (F64(end.fall) / F64(cloth.column_width)).clamp(-2.5, 2.5)
  heading = Vector { x: inward, y: slope * inward }.unit()
  Loose { ink: end.ink, at: Vector { x, y: F64(end.y) }, heading }
}

fn carry_across(edit strip: Strip, end: LineEnd, is_curved: Bool, edit rng: Rng) {
  (from, to) = (loose_end(end, strip.band.left, 1.0), loose_end(end, strip.band.right, -1.0))
  path: List<Vector> = if is_curved {
    join(from, to, strip.band, edit rng)
  } else {
    [just_outside(from), just_outside(to)]
  }

  strip.add([Stroke.through(end.ink, path)])
}

// Sketches a few vines, and keeps the one that tangles least. A join is worth some tangling.
fn best_vine(end: Loose, others: [Loose], band: Band, edit rng: Rng) -> Vine {
  claim result.is_for(others)

  var vines = List<Vine>()
  for partner, other in others {
    if vines.size < 4 and can_join(end, other, band) {
      vines.push(Vine { stalk: join(end, other, band, edit rng), partner })
    }
  }

  for _ in 0..5 {
    invariant vines.all(vine => vine.is_for(others))

    vines.push(curl_off(end, band, edit rng))
  }

  vines.min_by(vine => {
    cost = band.crowding(vine.stroke(end.ink)) + (if vine.partner is none { 0.12 } else { 0.0 })
    (cost * 1000.0).to_int_clamped()
  }) else panic("there are always curls")
}

// A line that went nearly straight across would only stretch the secret, and not hide it.
fn can_join(end: Loose, other: Loose, band: Band) -> Bool {
  least_climb = if end.at.x == other.at.x { 20.0 } else { 260.0 }
  end.ink == other.ink and least_climb < (end.at.y - other.at.y).abs() < band.width() * 1.4
}

fn join(from: Loose, to: Loose, band: Band, edit rng: Rng) -> List<Vector> {
  reach = min(from.at.distance_to(to.at) + 60.0, band.width() * 0.7) * between(0.7, 1.0, edit rng)
  path = curves.bezier(from.at, lead_in(from, reach, band), lead_in(to, reach, band), to.at)
  [just_outside(from)] + path + [just_outside(to)]
}

// Leads a line up or down to an empty spot, and winds it up there like a fern.
fn curl_off(from: Loose, band: Band, edit rng: Rng) -> Vine {
  height = from.at.y + between(-750.0, 450.0, edit rng)
  center = band.quiet_spot(height - 100.0, height + 100.0, curl_radius + 60.0, edit rng)
  pull = lead_in(from, band.width() * 0.45, band)
  spin = if rng.chance(0.5) { 1.0 } else { -1.0 }
  arrival = (center - pull).unit()
  spoke = arrival.across() * (-spin * curl_radius)
  push = band.inside(center + spoke - arrival * 150.0, 30.0)
  Vine {
    stalk: [just_outside(from)] + curves.bezier(from.at, pull, push, center + spoke),
    curl: curves.trace_curve(
      700.0,
      t => center + spoke.turned(spin * t * tau * 1.1) * (1.0 - 0.68 * t),
    ),
  }
}

// Where a line is heading as it comes in. Keeping that inside the strip keeps its curve inside too.
fn lead_in(end: Loose, reach: F64, band: Band) -> Vector {
  band.inside(end.at + end.heading * reach, 30.0)
}

// A vine begins a thread beyond the edge, so that it crosses the crease just where its line did.
fn just_outside(end: Loose) -> Vector { end.at - Vector { x: end.heading.x.sign() } }

// Tries many weeds, from the tallest down, and keeps those that cross little else.
fn plant_seaweed(edit strip: Strip, edit rng: Rng) {
  for attempt in 0..24 {
    tallness = 1200.0 - 32.0 * F64(attempt)
    root = strip.band.quiet_spot(tallness, cloth_height + 300.0, 80.0, edit rng)
    tip = strip.band.inside(
      root + Vector { x: between(-150.0, 150.0, edit rng), y: -tallness },
      110.0,
    )
    weed = motifs.seaweed(:kelp, root, tip)
    stalk = weed[0]
    if strip.band.holds(stalk) and strip.band.crowding(stalk) < 0.2 {
      strip.add_plant(stalk, weed[1..])
    }
  }
}

fn fill_gaps(edit strip: Strip, edit rng: Rng) {
  for _ in 0..(strip.band.width() / 45.0).to_int_clamped() {
    spot = strip.band.quiet_spot(0.0, cloth_height, 60.0, edit rng)
    room = min(strip.band.room_at(spot), 140.0)
    heading = Vector { x: if rng.chance(0.5) { room } else { -room } }
    tilted = heading.turned(between(-0.4, 0.4, edit rng))
    if room > 95.0 and rng.chance(0.5) {
      strip.add(motifs.fish(:kelp, spot, tilted))
    } else if room > 80.0 and rng.chance(0.3) {
      strip.add(motifs.starfish(:kelp, spot, tilted))
    } else if room > 42.0 {
      strip.add(motifs.bubble(:sky, spot, min(room, between(55.0, 150.0, edit rng))))
    }
  }
}
