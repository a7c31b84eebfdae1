// All that's needed to make a curtain, whether it's one of the eight or a link's. The same recipe
// always gives the same one.
import ./cloth { Column, Stroke, rail_width }
import ./cuts { Cut, are_within_limits, is_crossed }
import ./disguise { PleatCount }
import ./promised
import ./puzzle { Puzzle }

// If it has no cuts by hand, the page makes up to `pleat_count` of its own.
pub data Recipe {
  title: Text,
  picture: List<Stroke>,
  pleat_count: PleatCount,
  seed: Int,
  hand_cuts: List<Cut> = [],
}

pub fn Recipe.puzzle(self) -> Puzzle? {
  claim (result is not none)
    == if @hand_cuts.is_empty() {
      any crease in 1..rail_width { is_crossed(@picture, crease) }
    } else {
      are_within_limits(@hand_cuts, @picture)
    }

  claim if result is some(puzzle) { puzzle.secret == @picture_columns() }
  claim if result is some(puzzle) and @hand_cuts.is_empty() {
    promised.is_solution(puzzle.solution, puzzle.secret, @pleat_count, @seed)
  }

  // It has just the cuts that the easel shows, whoever made them.
  claim if result is some(puzzle) { disguise.is_cut_at(puzzle.solution, @cuts()) }

  if @hand_cuts.is_empty() { return disguise.disguise(@picture, @pleat_count, @seed) }
  disguise.tailor(@picture, @hand_cuts, @seed)
}

pub fn Recipe.cuts(self) -> List<Cut> {
  claim if not @hand_cuts.is_empty() { result == @hand_cuts }

  if @hand_cuts.is_empty() { disguise.page_cuts(@picture, @pleat_count, @seed) } else { @hand_cuts }
}

pub fn Recipe.picture_columns(self) -> List<Column> { cloth.cut_into_columns(@picture, rail_width) }
