// A curtain with a secret in it, and the judging of a player's pleats.
import ./cloth { Column }
import ./pleating { Pleating }

// The rail is as wide as the secret.
pub type Puzzle {
  pub readonly cloth: List<Column>,
  pub readonly secret: List<Column>,
  pub readonly solution: Pleating,
}
  claim @solution.cloth_width == @cloth.size
  // The solution shows the secret and nothing else, so every doodle is in a strip that it hides.
  claim showing(@cloth, @solution) == @secret

// What a pleating leaves in view.
pub fn showing(cloth: [Column], pleating: Pleating) -> List<Column> {
  require pleating.cloth_width == cloth.size
  claim result.size == pleating.in_view().size
  claim every place, column in pleating.in_view() { result[place] == cloth[column] }

  pleating.shown().map(column => cloth[column])
}

// Spreads a secret apart. `doodles` is a whole cloth, of which only the columns that the solution
// hides are used, so a doodle that strays can't spoil the secret.
pub fn Puzzle.new(secret: [Column], solution: Pleating, doodles: [Column]) -> Puzzle {
  require solution.width() == secret.size and solution.cloth_width == doodles.size
  claim result.secret == secret and result.solution == solution
  claim every column in 0..doodles.size {
    if solution.hides(column) { result.cloth[column] == doodles[column] }
  }

  var cloth = doodles.list()
  shown = solution.shown()
  for place, column in shown { cloth[column] = secret[place] }
  Puzzle { cloth, secret, solution }
}

pub fn Puzzle.rail_width(self) -> Int { @secret.size }

pub type Verdict = too_wide(Int) | too_narrow(Int) | wrong_picture | solved

// Columns are judged by what's printed on them, and not by which pleats were used.
pub fn Puzzle.judge(self, pleating: Pleating) -> Verdict {
  require pleating.cloth_width == @cloth.size
  claim (result == :solved) == (showing(@cloth, pleating) == @secret)
  claim if result == :solved { pleating.width() == @rail_width() }
  claim if pleating == @solution { result == :solved }
  claim if result is :too_wide(extra) { extra > 0 and pleating.width() - extra == @secret.size }
  claim if result is :too_narrow(gap) { gap > 0 and pleating.width() + gap == @secret.size }
  claim if result == :wrong_picture { pleating.width() == @secret.size }

  extra = pleating.width() - @rail_width()
  if extra > 0 { return :too_wide(extra) }
  if extra < 0 { return :too_narrow(-extra) }
  if showing(@cloth, pleating) == @secret { :solved } else { :wrong_picture }
}
