// Looks for a wrong pleating that a player couldn't tell from the right one by its width or folds.
import ./cloth { Column }
import ./pleating { Pleat, Pleating }
import ./puzzle { Puzzle, showing }
import ./seam { Seam }
import ./secret { Secret }

part proofs/fairness

// It fits the rail, and every line meets, but it isn't the picture.
pub spec fn is_false_fit(puzzle: Puzzle, pleating: Pleating) -> Bool {
  pleating.cloth_width == puzzle.cloth.size
    and pleating.width() == puzzle.secret.size
    and pleating.pleats.all(pleat => is_whole_fold(pleat, puzzle.cloth))
    and showing(puzzle.cloth, pleating) != puzzle.secret
}

// How far a pleating has got, going from the left: the crease just past its last column in view,
// and whether any column so far differs from the secret's. Two pleatings that fill as much of the
// rail and come to the same stop can go on in the same ways, so only one of them is followed.
data Stop { crease: Int, is_wrong: Bool }

// A level line has millions of pleatings whose lines all meet, so this doesn't try each. It fills
// the rail a column at a time. Of all the false fits, it finds one with the fewest pleats.
pub fn false_fit(puzzle: Puzzle) -> Pleating? {
  claim if result is some(pleating) { is_false_fit(puzzle, pleating) }
  claim if result is none {
    every pleating: Pleating { not is_false_fit(puzzle, pleating) }
  }

  folds = whole_folds(puzzle.cloth)
  (start, end) =
    (Stop { crease: 0, is_wrong: false }, Stop { crease: puzzle.cloth.size, is_wrong: true })
  var routes = Map<Stop, Pleating>()
  routes[start] = Pleating.flat(puzzle.cloth.size)
  prove every pleating: Pleating { comes_to(pleating, start, 0, puzzle) }
  for place in 0..puzzle.secret.size {
    // Each route is a real way to its stop, and every false fit passes through one of those stops.
    invariant are_routes(routes, place, puzzle) and misses_none(routes, place, puzzle)

    next = one_column_on(routes, place, puzzle, folds)
    proof still_misses_none(routes, next, place, puzzle, folds)
    routes = next
  }

  proof ends_in_a_false_fit(routes, end, puzzle)
  routes.get(end)
}

// Each route shows the next column of the cloth, or else folds and shows the column beyond that.
fn one_column_on(
  routes: Map<Stop, Pleating>,
  place: Int,
  puzzle: Puzzle,
  folds: [Pleat],
) -> Map<Stop, Pleating> {
  proved require 0 <= place < puzzle.secret.size and are_routes(routes, place, puzzle)
  proved require are_whole_folds(folds, puzzle.cloth)
  claim are_routes(result, place + 1, puzzle)
  claim every stop, _ in routes { goes_on_from(stop, result, place, puzzle, folds) }

  var next = Map<Stop, Pleating>()
  for stop, pleating in routes { go_on(edit next, stop, pleating, place, puzzle, folds) }

  next
}

fn go_on(
  edit next: Map<Stop, Pleating>,
  stop: Stop,
  pleating: Pleating,
  place: Int,
  puzzle: Puzzle,
  folds: [Pleat],
) {
  proved require 0 <= place < puzzle.secret.size and is_route(pleating, stop, place, puzzle)
  proved require are_whole_folds(folds, puzzle.cloth) and are_routes(next, place + 1, puzzle)
  claim are_routes(next, place + 1, puzzle) and goes_on_from(stop, next, place, puzzle, folds)
  claim every other, _ in old next { next.has(other) }

  if stop.crease == puzzle.cloth.size { return }
  proof one_more_column(pleating, stop, stop.crease, place, puzzle)
  keep_simpler(edit next, stop.after(stop.crease, place, puzzle), pleating)
  for done, fold in folds {
    invariant are_routes(next, place + 1, puzzle)
      and goes_on_from(stop, next, place, puzzle, folds[..done])

    if fold.start != stop.crease { continue }
    var folded = copy pleating
    folded.pinch(fold)
    proof same_so_far(pleating, folded, stop.crease, puzzle.cloth)
    proof one_more_column(folded, stop, fold.end(), place, puzzle)
    prove is_route(folded, stop.after(fold.end(), place, puzzle), place + 1, puzzle)
    keep_simpler(edit next, stop.after(fold.end(), place, puzzle), folded)
  }
}

// The stop that comes of showing a column of the cloth at a place on the rail.
fn Stop.after(self, column: Int, place: Int, puzzle: Puzzle) -> Stop {
  Stop { crease: column + 1, is_wrong: @is_wrong or puzzle.cloth[column] != puzzle.secret[place] }
}

fn keep_simpler(edit routes: Map<Stop, Pleating>, stop: Stop, pleating: Pleating) {
  if routes.get(stop) is some(other) and other.pleats.size <= pleating.pleats.size { return }
  routes[stop] = pleating
}

fn is_whole_fold(pleat: Pleat, cloth: [Column]) -> Bool {
  claim never panics
  claim terminates

  // At the cloth's edge, there are no lines to meet.
  claim if result { 0 < pleat.start and pleat.end() < cloth.size }

  Seam.across(pleat, cloth).is_whole()
}

fn whole_folds(cloth: [Column]) -> List<Pleat> {
  claim are_whole_folds(result, cloth)

  var folds = List<Pleat>()
  for start in 0..cloth.size {
    for depth in 1..(cloth.size - start) / 2 + 1 {
      invariant every pleat: Pleat {
        folds.has(pleat)
          == ((pleat.start < start or (pleat.start == start and pleat.depth < depth))
            and is_whole_fold(pleat, cloth))
      }

      if is_whole_fold(Pleat { start, depth }, cloth) { folds.push(Pleat { start, depth }) }
    }
  }

  folds
}

pub type Fairness = unknown | fair | unfair(Pleating)

// A search takes time, so its answer is kept together with the secret that it's about.
pub type Report { secret: Secret, fairness: Fairness }
  claim is_true_of(@fairness, @secret)

spec fn is_true_of(fairness: Fairness, secret: Secret) -> Bool {
  match fairness {
    :unknown => true
    :fair => secret.recipe().puzzle() is some(puzzle)
      and every pleating: Pleating { not is_false_fit(puzzle, pleating) }
    :unfair(pleating) => secret.recipe().puzzle() is some(puzzle) and is_false_fit(puzzle, pleating)
  }
}

pub fn Report.on(secret: Secret) -> Report {
  claim (result.fairness_of(secret) == :unknown) == (secret.recipe().puzzle() is none)

  puzzle = secret.recipe().puzzle() else return Report { secret, fairness: :unknown }
  Report { secret, fairness: if false_fit(puzzle) is some(wrong) { :unfair(wrong) } else { :fair } }
}

// A report on an earlier curtain says nothing of this one.
pub fn Report.fairness_of(self, secret: Secret) -> Fairness {
  claim is_true_of(result, secret)

  if secret == @secret { @fairness } else { :unknown }
}
