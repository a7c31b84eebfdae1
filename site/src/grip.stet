// What a hand on the curtain would do if it let go now. A *place* counts the creases that show,
// from 0 at the curtain's left edge, so both sides of a fold have the same one.
import ./pleating { Pleat, Pleating }

pub type Hold = crease(place: Int) | peg(Pleat)

// `steps` is how far the hand has pulled, and is negative to the left. A step makes a pinch one
// column deeper, or slides a peg's pleat one column along.
pub data Grip { hold: Hold, steps: Int = 0 }

pub type Obstacle = edge | another_pleat

// `pleat` is the one in hand, together with any that it has joined.
pub data Attempt { pleating: Pleating, pleat: Pleat? = none, obstacle: Obstacle? = none }

// The place of a pleat's fold.
pub fn place_of(pleat: Pleat, pleating: Pleating) -> Int {
  pleating.shown().count(column => column < pleat.start)
}

pub fn pleat_at(place: Int, pleating: Pleating) -> Pleat? {
  pleating.pleats.first_where(pleat => place_of(pleat, pleating) == place)
}

// How many columns a hand travels for each step.
pub fn Hold.stride(self) -> Int {
  if self is :crease(_) { 2 } else { 1 }
}

// Goes step by step, so that a hand can't jump over whatever is in its way.
pub fn Grip.attempt(self, pleating: Pleating) -> Attempt {
  claim result.pleating.cloth_width == pleating.cloth_width

  var others = pleating, attempt = Attempt { pleating }
  if @hold is :peg(pleat) {
    others.let_out(pleat)
    attempt.pleat = pleat
  }

  for step in 1..=@steps.abs() {
    pleat = @hold.pleat_after(step * @steps.sign(), pleating)
      else return Attempt { ..attempt, obstacle: :edge }
    var pinched = copy others
    if not pinched.pinch(pleat) { return Attempt { ..attempt, obstacle: :another_pleat } }
    joined = pinched.pleats.first_where(other => other.hides(pleat.start))
    attempt = Attempt { pleating: pinched, pleat: joined }
  }

  attempt
}

// It's none if the pleat would run off the cloth.
fn Hold.pleat_after(self, steps: Int, pleating: Pleating) -> Pleat? {
  (start, depth) = match self {
    :peg(pleat) => (pleat.start + steps, pleat.depth)
    :crease(place) if steps > 0 => (try pleating.shown().get(place), steps)
    :crease(place) => ((try pleating.shown().get(place - 1)) + 1 + 2 * steps, -steps)
  }

  if start < 0 or start + 2 * depth > pleating.cloth_width { return none }
  Pleat { start, depth }
}
