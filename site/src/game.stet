// One go at a puzzle.
import extra/undo
import ./grip { Attempt, Grip, Hold }
import ./hint { Hint, next_hint }
import ./pleating { Pleat, Pleating }
import ./puzzle { Puzzle, Verdict }

// A grip is on the pleating as it was, so every other change lets go of it. A hint lasts until the
// pleating changes.
pub type Game {
  pub readonly puzzle: Puzzle,
  pub readonly pleating: Pleating,
  pub readonly grip: Grip? = none,
  pub readonly hint: Hint? = none,
  history: undo.History<Pleating>,
}

pub fn Game.new(take puzzle: Puzzle, begins_with_hint: Bool = false) -> Game {
  pleating = Pleating.flat(puzzle.cloth.size)
  hint = if begins_with_hint { next_hint(puzzle, pleating) } else { none }
  Game { puzzle, pleating, hint, history: undo.History<Pleating>.new() }
}

// A pleat that's still in hand doesn't count.
pub fn Game.verdict(self) -> Verdict { @puzzle.judge(@pleating) }

// The curtain as it looks now, with any pleat that's in hand.
pub fn Game.attempt(self) -> Attempt {
  @grip?.attempt(@pleating) else Attempt { pleating: @pleating }
}

pub fn Game.grab(edit self, hold: Hold) { @grip = Grip { hold } }

pub fn Game.pull(edit self, steps: Int) {
  if edit @grip is some(held) { held.steps = steps }
}

pub fn Game.release(edit self) { @change_to(@attempt().pleating) }
pub fn Game.cancel(edit self) { @grip = none }

pub fn Game.let_out(edit self, pleat: Pleat) {
  var looser = copy @pleating
  looser.let_out(pleat)
  @change_to(looser)
}

pub fn Game.let_all_out(edit self) { @change_to(Pleating.flat(@pleating.cloth_width)) }

fn Game.change_to(edit self, take pleating: Pleating) {
  @cancel()
  if pleating == @pleating { return }
  @history.record(replace(edit @pleating, pleating))
  @hint = none
}

pub fn Game.ask_for_hint(edit self) { @hint = next_hint(@puzzle, @pleating) }

pub fn Game.can_undo(self) -> Bool { @history.can_undo() }

pub fn Game.undo(edit self) {
  @cancel()
  if @history.undo(edit @pleating) { @hint = none }
}
