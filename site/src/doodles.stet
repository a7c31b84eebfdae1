// Invents what's printed on a hidden strip. Every line that was cut is led on into the strip, so
// that nothing on the flat curtain shows where the strip begins or ends.
import math { tau }
import random { Rng }
import ./cloth { Ink, LineEnd, Stroke }
import ./curves
import ./motifs
import ./strip { Strip, between }
import ./vector { Vector }

const cloth_height = F64(cloth.height)
const curl_radius = 75.0

// A cut line, where it comes into the strip.
data Loose { ink: Ink, at: Vector, heading: Vector }

// `left` and `right` are the strip's edges, and `ends` are the lines that arrive at both of them.
pub fn fill_strip(left: Int, right: Int, ends: [LineEnd], edit rng: Rng) -> List<Stroke> {
  var strip = Strip(left, right)
  var loose = ends.map(end => loose_end(end, strip.left, 1.0))
    + ends.map(end => loose_end(end, strip.right, -1.0))
  rng.shuffle(edit loose)
  while loose.pop() is some(end) {
    if loose.find_where(other => can_join(end, other, strip)) is some(at) and rng.chance(0.8) {
      join(edit strip, end, loose.swap_remove(at), edit rng)
    } else {
      curl_off(edit strip, end, edit rng)
    }
  }

  plant_seaweed(edit strip, edit rng)
  fill_gaps(edit strip, edit rng)
  strip.strokes
}

fn loose_end(end: LineEnd, x: F64, inward: F64) -> Loose {
  slope = (F64(end.fall) / F64(cloth.column_width)).clamp(-2.5, 2.5)
  heading = Vector { x: inward, y: slope * inward }.unit()
  Loose { ink: end.ink, at: Vector { x, y: F64(end.y) }, heading }
}

// A line isn't joined to its own other half, since that would only stretch the secret.
fn can_join(end: Loose, other: Loose, strip: Strip) -> Bool {
  end.ink == other.ink and 90.0 < (end.at.y - other.at.y).abs() < strip.width() * 1.2
}

fn join(edit strip: Strip, from: Loose, to: Loose, edit rng: Rng) {
  reach = strip.width() * between(0.45, 0.8, edit rng)
  path = curves.bezier(from.at, lead_in(from, reach, strip), lead_in(to, reach, strip), to.at)
  add_vine(edit strip, from.ink, [just_outside(from)] + path + [just_outside(to)], edit rng)
}

// Leads a line to an empty spot, and winds it up there like a fern.
fn curl_off(edit strip: Strip, from: Loose, edit rng: Rng) {
  reach = between(250.0, 600.0, edit rng)
  center = strip.quiet_spot(from.at.y - reach, from.at.y + reach, curl_radius + 60.0, edit rng)
  pull = lead_in(from, strip.width() * 0.5, strip)
  spin = if rng.chance(0.5) { 1.0 } else { -1.0 }
  arrival = (center - pull).unit()
  spoke = arrival.across() * (-spin * curl_radius)
  push = strip.inside(center + spoke - arrival * 150.0, 30.0)
  stalk = curves.bezier(from.at, pull, push, center + spoke)
  add_vine(edit strip, from.ink, [just_outside(from)] + stalk, edit rng)

  curl =
    curves.trace_curve(800.0, t => center + spoke.turned(spin * t * tau * 1.2) * (1.0 - 0.7 * t))
  strip.add([Stroke.through(from.ink, curl)])
}

// Where a line is heading as it comes in. Keeping that inside the strip keeps its curve inside too.
fn lead_in(end: Loose, reach: F64, strip: Strip) -> Vector {
  strip.inside(end.at + end.heading * reach, 30.0)
}

// A vine begins a thread beyond the edge, so that it crosses the crease just where its line did.
fn just_outside(end: Loose) -> Vector { end.at - Vector { x: end.heading.x.sign() } }

fn add_vine(edit strip: Strip, ink: Ink, path: [Vector], edit rng: Rng) {
  strip.add([Stroke.through(ink, path)])
  if ink == :kelp or (ink != :sky and rng.chance(0.5)) {
    strip.add_what_fits(motifs.leaves_along(ink, path))
  }
}

fn plant_seaweed(edit strip: Strip, edit rng: Rng) {
  for depth in [cloth_height, cloth_height * 0.5] {
    root = strip.quiet_spot(depth - 100.0, depth, 85.0, edit rng)
    tip = strip.quiet_spot(root.y - 900.0, root.y - 550.0, 150.0, edit rng)
    ink: Ink = if rng.chance(0.75) { :kelp } else { :coral }
    strip.add_what_fits(motifs.seaweed(ink, root, tip))
  }
}

fn fill_gaps(edit strip: Strip, edit rng: Rng) {
  for _ in 0..(strip.width() / 35.0).to_int_clamped() {
    spot = strip.quiet_spot(0.0, cloth_height, 60.0, edit rng)
    room = min(strip.room_at(spot), 140.0)
    heading = Vector { x: if rng.chance(0.5) { room } else { -room } }
    tilted = heading.turned(between(-0.4, 0.4, edit rng))
    ink: Ink = if rng.chance(0.5) { :gold } else { :coral }
    if room > 95.0 and rng.chance(0.5) {
      strip.add(motifs.fish(ink, spot, tilted))
    } else if room > 80.0 and rng.chance(0.3) {
      strip.add(motifs.starfish(ink, spot, tilted))
    } else if room > 28.0 {
      strip.add(motifs.bubble(:sky, spot, min(room, between(40.0, 120.0, edit rng))))
    }
  }
}
