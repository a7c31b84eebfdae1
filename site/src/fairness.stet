// Looks for a wrong pleating that a player couldn't tell from the right one by its width or folds.
import ./cloth { Column }
import ./pleating { Pleat, Pleating }
import ./puzzle { Puzzle, showing }
import ./seam { Seam }
import ./secret { Secret }

// It fits the rail, and every line meets, but it isn't the picture.
pub spec fn is_false_fit(puzzle: Puzzle, pleating: Pleating) -> Bool {
  pleating.cloth_width == puzzle.cloth.size
    and pleating.width() == puzzle.secret.size
    and pleating.pleats.all(pleat => Seam.across(pleat, puzzle.cloth).is_whole())
    and showing(puzzle.cloth, pleating) != puzzle.secret
}

// How far a pleating has got, going from the left: the crease just past its last column in view,
// and whether any column so far differs from the secret's. Two pleatings that fill as much of the
// rail and come to the same stop can go on in the same ways, so only one of them is followed.
data Stop { crease: Int, is_wrong: Bool }

// A level line has millions of pleatings whose lines all meet, so this doesn't try each. It fills
// the rail a column at a time. Of all the false fits, it finds one with the fewest pleats.
pub fn false_fit(puzzle: Puzzle) -> Pleating? {
  claim if result is some(pleating) { is_false_fit(puzzle, pleating) }
  claim if result is none {
    every pleating: Pleating { not is_false_fit(puzzle, pleating) }
  }

  folds = whole_folds(puzzle.cloth)
  var routes = Map<Stop, Pleating>()
  routes[Stop { crease: 0, is_wrong: false }] = Pleating.flat(puzzle.cloth.size)
  for wanted in puzzle.secret { routes = one_column_on(routes, wanted, puzzle.cloth, folds) }
  routes.get(Stop { crease: puzzle.cloth.size, is_wrong: true })
}

// Each route shows the next column of the cloth, or else folds and shows the column beyond that.
fn one_column_on(
  routes: Map<Stop, Pleating>,
  wanted: Column,
  cloth: [Column],
  folds: [Pleat],
) -> Map<Stop, Pleating> {
  var next = Map<Stop, Pleating>()
  for stop, pleating in routes {
    if stop.crease == cloth.size { continue }
    keep_simpler(edit next, stop.after(stop.crease, wanted, cloth), pleating)
    for fold in folds {
      if fold.start != stop.crease { continue }
      var folded = copy pleating
      folded.pinch(fold)
      keep_simpler(edit next, stop.after(fold.end(), wanted, cloth), folded)
    }
  }

  next
}

fn Stop.after(self, column: Int, wanted: Column, cloth: [Column]) -> Stop {
  Stop { crease: column + 1, is_wrong: @is_wrong or cloth[column] != wanted }
}

fn keep_simpler(edit routes: Map<Stop, Pleating>, stop: Stop, pleating: Pleating) {
  if routes.get(stop) is some(other) and other.pleats.size <= pleating.pleats.size { return }
  routes[stop] = pleating
}

// Every pleat across which all the lines meet. One at the cloth's edge has no lines to meet.
fn whole_folds(cloth: [Column]) -> List<Pleat> {
  var folds = List<Pleat>()
  for start in 1..cloth.size {
    for depth in 1..=(cloth.size - 1 - start) / 2 {
      pleat = Pleat { start, depth }
      if Seam.across(pleat, cloth).is_whole() { folds.push(pleat) }
    }
  }

  folds
}

pub type Fairness = unknown | fair | unfair(Pleating)

// A search takes time, so its answer is kept together with the secret that it's about.
pub type Report { secret: Secret, fairness: Fairness }
  claim is_true_of(@fairness, @secret)

spec fn is_true_of(fairness: Fairness, secret: Secret) -> Bool {
  match fairness {
    :unknown => true
    :fair => secret.recipe().puzzle() is some(puzzle)
      and every pleating: Pleating { not is_false_fit(puzzle, pleating) }
    :unfair(pleating) => secret.recipe().puzzle() is some(puzzle) and is_false_fit(puzzle, pleating)
  }
}

pub fn Report.on(secret: Secret) -> Report {
  claim (result.fairness_of(secret) == :unknown) == (secret.recipe().puzzle() is none)

  puzzle = secret.recipe().puzzle() else return Report { secret, fairness: :unknown }
  Report { secret, fairness: if false_fit(puzzle) is some(wrong) { :unfair(wrong) } else { :fair } }
}

// A report on an earlier curtain says nothing of this one.
pub fn Report.fairness_of(self, secret: Secret) -> Fairness {
  claim is_true_of(result, secret)

  if secret == @secret { @fairness } else { :unknown }
}
