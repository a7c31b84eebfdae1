// One go at a puzzle.
import ./grip { Attempt, Grip, Hold, place_of }
import ./hint { Hint, has_only_right_pleats, next_hint }
import ./pleating { Pleat, Pleating, can_all_be_made, same_hidden_same_view }
import ./puzzle { Puzzle, Verdict }

part proofs/game

// `earlier` has the pleatings that Undo goes back to, with the latest at its end.
pub type Game {
  pub readonly puzzle: Puzzle,
  pub readonly pleating: Pleating,
  pub readonly grip: Grip? = none,
  pub readonly hint: Hint? = none,
  earlier: List<Pleating> = [],
}
  // The pleats are always in this puzzle's cloth, however far back they're undone.
  claim @pleating.cloth_width == @puzzle.cloth.size
  claim every pleating in @earlier { pleating.cloth_width == @puzzle.cloth.size }
  // A grip or a hint is never left over from before the pleats changed.
  claim if @grip is some(held) { held.hold.is_on(@pleating) }
  claim @hint is none or @hint == next_hint(@puzzle, @pleating)

// `kept` has the pleats that were left in the curtain. It opens flat if they can't all be made, or
// would solve it, and only a flat curtain begins with a hint.
pub fn Game.new(take puzzle: Puzzle, kept: [Pleat] = [], begins_with_hint: Bool = false) -> Game {
  spec is_flat = result.pleating.pleats.is_empty()
  claim result.puzzle == puzzle and result.grip is none and not result.can_undo()
  claim is_flat or (can_all_be_made(kept, puzzle.cloth.size) and result.pleating.hides_just(kept))
  claim if kept.is_empty() { is_flat }
  claim result.hint
    == if begins_with_hint and is_flat { next_hint(puzzle, result.pleating) } else { none }

  // Whatever pleats were left in it come back, unless they had solved it.
  claim every left: Pleating {
    if left.cloth_width == puzzle.cloth.size and left.pleats == kept {
      if puzzle.judge(left) == :solved { is_flat } else { result.pleating.hides_just(kept) }
    }
  }

  // It never opens solved, if there's any cloth to hide.
  claim if puzzle.cloth.size > puzzle.rail_width() { result.verdict() != :solved }

  var pleating = Pleating.flat(puzzle.cloth.size)
  if Pleating.of(puzzle.cloth.size, kept) is some(made) {
    prove every left: Pleating {
      if left.cloth_width == made.cloth_width and left.pleats == kept {
        left.in_view() == made.in_view()
      }
    } by {
      same_hidden_same_view(left, made)
    }

    if puzzle.judge(made) != :solved { pleating = made }
  }

  hint = if begins_with_hint and pleating.pleats.is_empty() {
    next_hint(puzzle, pleating)
  } else {
    none
  }

  Game { puzzle, pleating, hint }
}

// A pleat that's still in hand doesn't count.
pub fn Game.verdict(self) -> Verdict { @puzzle.judge(@pleating) }

// A curtain isn't won while the player still has hold of it.
pub fn Game.is_won(self) -> Bool { @verdict() == :solved and @grip is none }

// The curtain as it looks now, with any pleat that's in hand.
pub fn Game.attempt(self) -> Attempt {
  claim result
    == if @grip is some(held) { held.attempt(@pleating) } else { Attempt { pleating: @pleating } }

  @grip?.attempt(@pleating) else Attempt { pleating: @pleating }
}

pub fn Game.grab(edit self, hold: Hold) {
  proved require hold.is_on(@pleating)
  claim identical(self, Game { ..old self, grip: Grip { hold, steps: 0 } })

  @grip = Grip { hold }
}

pub fn Game.pull(edit self, steps: Int) {
  claim identical(self, Game { ..old self, grip: @grip })
  claim @grip == (old @grip).map(held => Grip { hold: held.hold, steps })

  if edit @grip is some(held) { held.steps = steps }
}

pub fn Game.release(edit self) {
  claim @is_one_move_after(old self) and @pleating == (old self).attempt().pleating

  @change_to(@attempt().pleating)
}

pub fn Game.cancel(edit self) {
  claim identical(self, Game { ..old self, grip: none })

  @grip = none
}

pub fn Game.let_out(edit self, pleat: Pleat) {
  claim @is_one_move_after(old self)
  claim every other: Pleat {
    @pleating.pleats.has(other) == ((old @pleating).pleats.has(other) and other != pleat)
  }

  var looser = copy @pleating
  looser.let_out(pleat)
  @change_to(looser)
}

pub fn Game.let_all_out(edit self) {
  claim @is_one_move_after(old self) and @pleating.pleats.is_empty()

  @change_to(Pleating.flat(@pleating.cloth_width))
}

// A move keeps the puzzle and lets go of the cloth. It's one step to undo, if it changed anything.
spec fn Game.is_one_move_after(self, before: Game) -> Bool {
  @puzzle == before.puzzle
    and @grip is none
    and @earlier
      == if @pleating == before.pleating {
        before.earlier
      } else {
        before.earlier + [before.pleating]
      }
}

fn Game.change_to(edit self, take pleating: Pleating) {
  proved require pleating.cloth_width == @puzzle.cloth.size

  @cancel()
  if pleating == @pleating { return }
  @earlier.push(replace(edit @pleating, pleating))
  @hint = none
}

pub fn Game.ask_for_hint(edit self) {
  claim identical(self, Game { ..old self, hint: next_hint(@puzzle, @pleating) })

  @hint = next_hint(@puzzle, @pleating)
}

pub fn Game.can_undo(self) -> Bool { not @earlier.is_empty() }

pub fn Game.undo(edit self) {
  claim @puzzle == old @puzzle and @grip is none
  claim if (old self).can_undo() {
    @earlier + [@pleating] == old @earlier
  } else {
    @pleating == old @pleating and not @can_undo()
  }

  @cancel()
  @pleating = @earlier.pop() else return
  @hint = none
}
