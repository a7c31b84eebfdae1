// Stamps seaweed and bubbles around a drawing, so that its columns are as busy as the hidden ones.
import random { Rng }
import ./cloth { Point, picture_width }
import ./drawing { Drawing, Mark, is_on_cloth }
import ./ground { Ground }

// A stamp keeps this far from the edge of other ink, and this far from the cloth's edges.
const gap = 45
const edge_gap = 20

// These are about the sizes of the doodles' bubbles. The largest has no room inside for another.
const least_radius = 50
const most_radius = 100

// A bubble goes wherever one fits on a grid this fine. So every spot on it ends up within about 120
// threads of ink, and no square of 400 is left bare.
const spot_spacing = 40

// `is_out_of_ink` says that there was room for more.
pub data Covered { drawing: Drawing, is_out_of_ink: Bool = false }

pub fn cover(drawing: Drawing, seed: Int) -> Covered {
  claim is_cover_of(result.drawing, drawing)

  var rng = random.new(seed), ground = Ground.around(drawing.picture()), covered = drawing

  // The tallest weeds are tried first, while there's most room.
  for attempt in 0..1600 {
    weed = any_weed(1200 - attempt / 2, edit rng) else continue
    if has_room_for(weed, ground) { _ = stamp(weed, edit covered, edit ground) }
  }

  for spot in shuffled_spots(edit rng) {
    room = min(ground.room_at(spot, most_radius + gap).to_int_clamped() - gap, room_to_edge(spot))
    if room < least_radius { continue }
    radius = min(room, least_radius + rng.below(most_radius - least_radius + 1))
    is_stamped = stamp(bubble(spot, radius), edit covered, edit ground)
      or stamp(bubble(spot, least_radius), edit covered, edit ground)
    if not is_stamped { return Covered { drawing: covered, is_out_of_ink: true } }
  }

  Covered { drawing: covered }
}

// Every mark is still there, and all that's been added is seaweed and bubbles.
pub spec fn is_cover_of(covered: Drawing, drawing: Drawing) -> Bool {
  drawing.marks.is_prefix_of(covered.marks)
    and covered.marks[drawing.marks.size..].all(mark => mark.shape is :seaweed | :bubble)
}

// Returns false, and stamps nothing, if there isn't enough ink left.
fn stamp(mark: Mark, edit drawing: Drawing, edit ground: Ground) -> Bool {
  if not drawing.add(mark) { return false }
  ground.add(mark.strokes())
  true
}

// It's none if it would grow off the cloth.
fn any_weed(tallness: Int, edit rng: Rng) -> Mark? {
  root = Point { x: rng.below(picture_width), y: tallness + rng.below(cloth.height - tallness) }
  tip = Point { x: root.x - 150 + rng.below(301), y: root.y - tallness }
  if not (is_on_cloth(root) and is_on_cloth(tip)) { return none }
  Mark { shape: :seaweed, ink: :kelp, points: [root, tip] }
}

fn has_room_for(weed: Mark, ground: Ground) -> Bool {
  weed.strokes().all(stroke => stroke.points.all(point => {
    room_to_edge(point) >= 0 and ground.room_at(point, gap) >= F64(gap)
  }))
}

fn bubble(center: Point, radius: Int) -> Mark {
  Mark { shape: :bubble, ink: :sky, points: [center, Point { ..center, x: center.x + radius }] }
}

fn room_to_edge(at: Point) -> Int {
  min(min(at.x, picture_width - at.x), min(at.y, cloth.height - at.y)) - edge_gap
}

fn shuffled_spots(edit rng: Rng) -> List<Point> {
  var spots = List<Point>()
  for y in 0..cloth.height by spot_spacing {
    for x in 0..picture_width by spot_spacing { spots.push(Point { x, y }) }
  }

  rng.shuffle(edit spots)
  spots
}
