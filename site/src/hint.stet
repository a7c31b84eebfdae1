// The next step toward a puzzle's own solution.
import ./pleating { Pleat, Pleating, same_hidden_same_view }
import ./puzzle { Puzzle }

pub type Hint = let_out(Pleat) | pinch(Pleat)

pub spec fn has_only_right_pleats(puzzle: Puzzle, pleating: Pleating) -> Bool {
  every pleat in pleating.pleats { puzzle.solution.pleats.has(pleat) }
}

// Wrong pleats come first, since they may be holding cloth that a right one needs.
pub fn next_hint(puzzle: Puzzle, pleating: Pleating) -> Hint? {
  require pleating.cloth_width == puzzle.cloth.size
  claim (result is none) == (puzzle.judge(pleating) == :solved)
  claim if result is some(:let_out(pleat)) {
    pleating.pleats.has(pleat) and not puzzle.solution.pleats.has(pleat)
  }

  // A hint never asks for a pleat that's wrong, or that can't be made.
  claim if result is some(:pinch(pleat)) {
    puzzle.solution.pleats.has(pleat) and pleating.has_room_for(pleat)
  }

  // It asks for the leftmost strip that's still to hide, and only once no pleat is wrong.
  claim if result is some(:pinch(pleat)) {
    has_only_right_pleats(puzzle, pleating)
      and puzzle.solution.pleats.first_where(right => not pleating.pleats.has(right)) == pleat
  }

  if puzzle.judge(pleating) == :solved { return none }
  right_pleats = puzzle.solution.pleats
  if pleating.pleats.first_where(pleat => not right_pleats.has(pleat)) is some(wrong) {
    return :let_out(wrong)
  }

  proof same_hidden_same_view(pleating, puzzle.solution)
  :pinch(try right_pleats.first_where(pleat => not pleating.pleats.has(pleat)))
}
