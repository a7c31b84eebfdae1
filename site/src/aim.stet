// Works out what a pointer is on.
import ./cloth { column_width }
import ./drape { Drape, print_height }
import ./game { Game }
import ./grip { Hold }
import ./pleating { Pleating }
import ./vector { Vector }

// A press counts as being on a peg from this many threads away. A finger needs more room.
const mouse_reach = 130.0
const finger_reach = 300.0
const peg_head = -270.0
const peg_bottom = 60.0
const hem_reach = 300.0

// Takes hold of whatever is at a point, and lets go of anything else.
pub fn grab_at(edit game: Game, point: Vector, is_finger: Bool) -> Hold? {
  hold = hold_at(point, game.pleating, is_finger)
  if hold is some(found) { game.grab(found) } else { game.cancel() }
  hold
}

// Above the print, a peg comes before the cloth that it's on.
pub fn hold_at(point: Vector, pleating: Pleating, is_finger: Bool) -> Hold? {
  claim if result is some(hold) { hold.is_on(pleating) }

  peg_reach = if is_finger { finger_reach } else { mouse_reach }
  drape = Drape.of(pleating)
  if peg_head - peg_reach < point.y < peg_bottom {
    nearest =
      pleating.pleats.min_by(pleat => (drape.fold_x(pleat) - point.x).abs().to_int_clamped())
    if nearest is some(pleat) and drape.fold_x(pleat).is_near(point.x, peg_reach) {
      return :peg(pleat)
    }
  }

  if not (-hem_reach < point.y < print_height + hem_reach) { return none }
  place = ((point.x - drape.left) / F64(column_width)).round().to_int_clamped()
  if 0 <= place <= pleating.width() { :crease(place) } else { none }
}

// How many steps a hand has pulled, once it has gone this many threads.
pub fn steps_for(distance: F64, hold: Hold) -> Int {
  (distance / F64(hold.stride() * column_width)).round().to_int_clamped(-1000, 1000)
}
