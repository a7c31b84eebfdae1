// The things that are printed on every curtain. Secrets and doodles use the same ones, so that it's
// hard to tell which is which.
import math { pi, tau }
import ./cloth { Ink, Stroke }
import ./curves
import ./promised
import ./vector { Vector }

const leaf_length = 170.0
const leaf_spacing = 150.0

pub fn bubble(ink: Ink, center: Vector, radius: F64) -> List<Stroke> {
  claim same as promised.bubble

  rim = Stroke.through(ink, curves.arc(center, radius, 0.0, tau))
  if radius < 60.0 { return [rim] }
  [rim, Stroke.through(ink, curves.arc(center, radius * 0.58, pi * 1.08, pi * 0.36))]
}

pub fn seaweed(ink: Ink, root: Vector, tip: Vector) -> List<Stroke> {
  claim same as promised.seaweed

  reach = root.distance_to(tip)
  sideways = (tip - root).unit().across()
  stalk = curves.trace_curve(reach, t => {
    root.toward(tip, t) + sideways * (55.0 * (t * reach / 95.0).sin())
  })

  [Stroke.through(ink, stalk)] + leaves_along(ink, stalk)
}

// Leaves on alternate sides of a stalk, which lean the way that it grows.
pub fn leaves_along(ink: Ink, stalk: [Vector]) -> List<Stroke> {
  claim same as promised.leaves_along

  var leaves = List<Stroke>(), since_last = 0.0, lean = 0.85
  for i in 1..stalk.size {
    growth = stalk[i] - stalk[i - 1]
    since_last += growth.length()
    if since_last < leaf_spacing { continue }
    leaves.push(leaf(ink, stalk[i], growth.unit().turned(lean) * leaf_length))
    since_last = 0.0
    lean = -lean
  }

  leaves
}

fn leaf(ink: Ink, base: Vector, reach: Vector) -> Stroke {
  claim same as promised.leaf

  (middle, tip, bulge) = (base + reach * 0.55, base + reach, reach.across() * 0.42)
  Stroke.through(ink, curves.bow(base, middle + bulge, tip) + curves.bow(tip, middle - bulge, base))
}

// `heading` goes from the fish's middle to its nose.
pub fn fish(ink: Ink, center: Vector, heading: Vector) -> List<Stroke> {
  claim same as promised.fish

  (nose, tail, side) = (center + heading, center - heading * 0.85, heading.across())
  top = curves.bow(nose, center + heading * 0.2 + side * 1.15, tail - side * 0.42)
  belly = curves.bow(tail + side * 0.42, center + heading * 0.2 - side * 1.15, nose)
  eye = center + heading * 0.5
  [Stroke.through(ink, top + belly), Stroke.through(ink, [eye, eye])]
}

pub fn starfish(ink: Ink, center: Vector, arm: Vector) -> List<Stroke> {
  outline = curves.trace_curve(arm.length() * 14.0, t => {
    center + arm.turned(t * tau) * (0.72 + 0.28 * (5.0 * t * tau).cos())
  })

  [Stroke.through(ink, outline)]
}
