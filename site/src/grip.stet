// What a hand on the curtain would do if it let go now. A *place* counts the creases that show,
// from 0 at the curtain's left edge, so both sides of a fold have the same one.
import ./pleating { Pleat, Pleating }

pub type Hold = crease(place: Int) | peg(Pleat)

// `steps` is how far the hand has pulled, and is negative to the left. A step makes a pinch one
// column deeper, or slides a peg's pleat one column along.
pub data Grip { hold: Hold, steps: Int = 0 }

pub type Obstacle = edge | another_pleat

// `steps` is how far the cloth has followed the hand. `pleat` is the one in hand, together with any
// that it has joined.
pub data Attempt {
  pleating: Pleating,
  steps: Int = 0,
  pleat: Pleat? = none,
  obstacle: Obstacle? = none,
}

// The place of a pleat's fold.
pub fn place_of(pleat: Pleat, pleating: Pleating) -> Int {
  claim 0 <= result <= pleating.width()

  pleating.shown().count(column => column < pleat.start)
}

pub fn pleat_at(place: Int, pleating: Pleating) -> Pleat? {
  pleating.pleats.first_where(pleat => place_of(pleat, pleating) == place)
}

// How many columns a hand travels for each step.
pub fn Hold.stride(self) -> Int {
  if self is :crease(_) { 2 } else { 1 }
}

// A peg has to be one of the curtain's own. Any place will do, since one that's off the cloth just
// has nothing to pinch.
pub spec fn Hold.is_on(self, pleating: Pleating) -> Bool {
  if self is :peg(pleat) { pleating.pleats.has(pleat) } else { true }
}

// The columns that a hand has hold of after some steps, from the first to just past the last. At
// the curtain's sides, they may be off the cloth.
spec fn span_in_hand(hold: Hold, steps: Int, pleating: Pleating) -> (Int, Int) {
  match hold {
    :peg(pleat) => (pleat.start + steps, pleat.end() + steps)
    :crease(place) if steps >= 0 => {
      first = pleating.in_view().get(place) else pleating.cloth_width
      (first, first + 2 * steps)
    }
    :crease(place) => {
      end = if pleating.in_view().get(place - 1) is some(last) { last + 1 } else { 0 }
      (end + 2 * steps, end)
    }
  }
}

spec fn is_in_hand(column: Int, hold: Hold, steps: Int, pleating: Pleating) -> Bool {
  (from, to) = span_in_hand(hold, steps, pleating)
  from <= column < to
}

spec fn is_held_by_another(column: Int, hold: Hold, pleating: Pleating) -> Bool {
  any pleat in pleating.pleats { hold != :peg(pleat) and pleat.hides(column) }
}

spec fn has_room(hold: Hold, steps: Int, pleating: Pleating) -> Bool {
  (from, to) = span_in_hand(hold, steps, pleating)
  0 <= from
    and to <= pleating.cloth_width
    and every column in from..to { not is_held_by_another(column, hold, pleating) }
}

spec fn Attempt.keeps(self, other: Pleat) -> Bool {
  @pleating.pleats.has(other) or (@pleat is some(held) and held.contains(other))
}

// Goes step by step, so that a hand can't jump over whatever is in its way.
pub fn Grip.attempt(self, pleating: Pleating) -> Attempt {
  proved require @hold.is_on(pleating)
  spec after = result.pleating
  claim after.cloth_width == pleating.cloth_width

  // The cloth follows the hand all the way, unless the next step has no room.
  claim 0 <= result.steps <= @steps or @steps <= result.steps <= 0
  claim (result.obstacle is none) == (result.steps == @steps)
  claim every step in 1..=result.steps.abs() { has_room(@hold, step * @steps.sign(), pleating) }
  claim if result.obstacle is not none {
    not has_room(@hold, result.steps + @steps.sign(), pleating)
  }

  // A pinch hides two columns for each step, and a slide keeps the curtain's width.
  claim if @hold is :crease(_) { after.width() == pleating.width() - 2 * result.steps.abs() }
  claim if @hold is :peg(_) { after.width() == pleating.width() }
  claim every column: Int {
    after.hides(column)
      == (is_in_hand(column, @hold, result.steps, pleating)
        or is_held_by_another(column, @hold, pleating))
  }

  // Each other pleat stays as it was, unless it has become part of the one in hand.
  claim if result.pleat is some(held) { after.pleats.has(held) }
  claim every other in pleating.pleats { @hold == :peg(other) or result.keeps(other) }

  claim if result.steps == 0 { after == pleating } else { result.pleat is not none }

  var others = pleating, attempt = Attempt { pleating }
  if @hold is :peg(pleat) {
    others.let_out(pleat)
    attempt.pleat = pleat
  }

  prove every column: Int {
    others.hides(column) == is_held_by_another(column, @hold, pleating)
  }

  for step in 1..=@steps.abs() {
    invariant every other in others.pleats { attempt.keeps(other) }
    invariant every done in 1..step { has_room(@hold, done * @steps.sign(), pleating) }

    pleat = @hold.pleat_after(step * @steps.sign(), pleating)
      else return Attempt { ..attempt, obstacle: :edge }
    var pinched = copy others
    if not pinched.pinch(pleat) { return Attempt { ..attempt, obstacle: :another_pleat } }
    joined = pinched.pleats.first_where(other => other.hides(pleat.start))
    attempt = Attempt { pleating: pinched, steps: step * @steps.sign(), pleat: joined }
  }

  attempt
}

// It's none if the pleat would run off the cloth.
fn Hold.pleat_after(self, steps: Int, pleating: Pleating) -> Pleat? {
  require steps != 0
  spec span = span_in_hand(self, steps, pleating)
  claim (result is none) == (span.0 < 0 or span.1 > pleating.cloth_width)
  claim if result is some(pleat) { (pleat.start, pleat.end()) == span }

  (start, depth) = match self {
    :peg(pleat) => (pleat.start + steps, pleat.depth)
    :crease(place) if steps > 0 => (try pleating.shown().get(place), steps)
    :crease(place) => ((try pleating.shown().get(place - 1)) + 1 + 2 * steps, -steps)
  }

  if start < 0 or start + 2 * depth > pleating.cloth_width { return none }
  Pleat { start, depth }
}
