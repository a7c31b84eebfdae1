// The curtains that come with the page, from the easiest to the hardest.
import ./cloth { Column, Stroke, rail_width }
import ./cuts { Cut, are_within_limits }
import ./disguise { PleatCount }
import ./outline
import ./pictures
import ./promised
import ./puzzle { Puzzle }

// All that's needed to make a curtain. The same recipe always gives the same one. If it has no cuts
// by hand, the page makes up to `pleat_count` of its own.
pub data Recipe {
  title: Text,
  picture: List<Stroke>,
  pleat_count: PleatCount,
  seed: Int,
  hand_cuts: List<Cut> = [],
}

pub fn Recipe.puzzle(self) -> Puzzle? {
  claim (result is not none)
    == if @hand_cuts.is_empty() {
      any crease in 1..rail_width { disguise.is_crossed(@picture, crease) }
    } else {
      are_within_limits(@hand_cuts, @picture)
    }

  claim if result is some(puzzle) { puzzle.secret == @secret() }
  claim if result is some(puzzle) and @hand_cuts.is_empty() {
    promised.is_solution(puzzle.solution, puzzle.secret, @pleat_count, @seed)
  }

  // It has just the cuts that the easel shows, whoever made them.
  claim if result is some(puzzle) { disguise.is_cut_at(puzzle.solution, @cuts()) }

  if @hand_cuts.is_empty() { return disguise.disguise(@picture, @pleat_count, @seed) }
  disguise.tailor(@picture, @hand_cuts, @seed)
}

pub fn Recipe.cuts(self) -> List<Cut> {
  claim if not @hand_cuts.is_empty() { result == @hand_cuts }

  if @hand_cuts.is_empty() { disguise.page_cuts(@picture, @pleat_count, @seed) } else { @hand_cuts }
}

pub fn Recipe.secret(self) -> List<Column> { cloth.cut_into_columns(@picture, rail_width) }

pub table Level | title: Str           | outline: Str        | pleat_count: PleatCount | seed: Int {
  duck          | "A rubber duck"      | pictures.duck       | 3                       | 2
  whale         | "A whale"            | pictures.whale      | 4                       | 5
  teapot        | "A teapot"           | pictures.teapot     | 4                       | 2
  sailboat      | "A sailboat"         | pictures.sailboat   | 5                       | 1
  cat           | "A cat in a bow tie" | pictures.cat        | 5                       | 4
  lighthouse    | "A lighthouse"       | pictures.lighthouse | 5                       | 1
  owl           | "An owl"             | pictures.owl        | 6                       | 1
  bicycle       | "A bicycle"          | pictures.bicycle    | 6                       | 1
}

pub fn Level.number(self) -> Int { Int(self) + 1 }

pub fn Level.recipe(self) -> Recipe {
  picture = outline.read_outline(@outline)
  Recipe { title: @title, picture, pleat_count: @pleat_count, seed: @seed }
}
