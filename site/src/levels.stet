// The curtains that come with the page, from the easiest to the hardest.
import ./cloth { Column, Stroke }
import ./disguise { PleatCount, rail_width }
import ./outline
import ./pictures
import ./promised
import ./puzzle { Puzzle }

// All that's needed to make a curtain. The same recipe always gives the same one.
pub data Recipe { title: Text, picture: List<Stroke>, pleat_count: PleatCount, seed: Int }

pub fn Recipe.puzzle(self) -> Puzzle? {
  claim (result is not none)
    == any crease in 1..rail_width { disguise.is_crossed(@picture, crease) }
  claim if result is some(puzzle) { puzzle.secret == @secret() }
  claim if result is some(puzzle) {
    promised.is_solution(puzzle.solution, puzzle.secret, @pleat_count, @seed)
  }

  disguise.disguise(@picture, @pleat_count, @seed)
}

pub fn Recipe.secret(self) -> List<Column> { cloth.cut_into_columns(@picture, rail_width) }

pub table Level | title: Str           | outline: Str        | pleat_count: PleatCount | seed: Int {
  duck          | "A rubber duck"      | pictures.duck       | 3                       | 2
  whale         | "A whale"            | pictures.whale      | 4                       | 5
  teapot        | "A teapot"           | pictures.teapot     | 4                       | 2
  sailboat      | "A sailboat"         | pictures.sailboat   | 5                       | 1
  cat           | "A cat in a bow tie" | pictures.cat        | 5                       | 4
  lighthouse    | "A lighthouse"       | pictures.lighthouse | 5                       | 1
  owl           | "An owl"             | pictures.owl        | 6                       | 1
  bicycle       | "A bicycle"          | pictures.bicycle    | 6                       | 1
}

pub fn Level.number(self) -> Int { Int(self) + 1 }

pub fn Level.recipe(self) -> Recipe {
  picture = outline.read_outline(@outline)
  Recipe { title: @title, picture, pleat_count: @pleat_count, seed: @seed }
}
