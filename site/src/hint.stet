// The next step toward a puzzle's own solution.
import ./pleating { Pleat, Pleating }
import ./puzzle { Puzzle }

pub type Hint = let_out(Pleat) | pinch(Pleat)

// Wrong pleats come first, since they may be holding cloth that a right one needs.
pub fn next_hint(puzzle: Puzzle, pleating: Pleating) -> Hint? {
  require pleating.cloth_width == puzzle.cloth.size
  claim if result is some(:let_out(pleat)) {
    pleating.pleats.has(pleat) and not puzzle.solution.pleats.has(pleat)
  }

  // A hint never asks for a pleat that's wrong, or that can't be made.
  claim if result is some(:pinch(pleat)) {
    puzzle.solution.pleats.has(pleat) and pleating.has_room_for(pleat)
  }

  if puzzle.judge(pleating) == :solved { return none }
  right_pleats = puzzle.solution.pleats
  if pleating.pleats.first_where(pleat => not right_pleats.has(pleat)) is some(wrong) {
    return :let_out(wrong)
  }

  :pinch(try right_pleats.first_where(pleat => not pleating.pleats.has(pleat)))
}
