// The curtains that come with the page, from the easiest to the hardest.
import ./disguise { PleatCount }
import ./outline
import ./pictures
import ./recipe { Recipe }

pub table Level | title: Str           | outline: Str        | pleat_count: PleatCount | seed: Int {
  duck          | "A rubber duck"      | pictures.duck       | 3                       | 2
  whale         | "A whale"            | pictures.whale      | 4                       | 5
  teapot        | "A teapot"           | pictures.teapot     | 4                       | 2
  sailboat      | "A sailboat"         | pictures.sailboat   | 5                       | 1
  cat           | "A cat in a bow tie" | pictures.cat        | 5                       | 4
  lighthouse    | "A lighthouse"       | pictures.lighthouse | 5                       | 1
  owl           | "An owl"             | pictures.owl        | 6                       | 1
  bicycle       | "A bicycle"          | pictures.bicycle    | 6                       | 1
}

pub fn Level.number(self) -> Int { Int(self) + 1 }

pub fn Level.recipe(self) -> Recipe {
  picture = outline.read_outline(@outline)
  Recipe { title: @title, picture, pleat_count: @pleat_count, seed: @seed }
}
