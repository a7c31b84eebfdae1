// Why the search for a false fit misses none, which is only for the prover.
part of fairness

spec fn are_whole_folds(folds: [Pleat], cloth: [Column]) -> Bool {
  every pleat: Pleat { folds.has(pleat) == is_whole_fold(pleat, cloth) }
}

// What a pleating shows to the left of a crease.
spec fn shown_before(pleating: Pleating, crease: Int, cloth: [Column]) -> [Column] {
  range_list(0, crease).filter(column => not pleating.hides(column)).map(column => cloth[column])
}

// Whether a pleating is at this stop once it has filled `place` columns of the rail.
spec fn comes_to(pleating: Pleating, stop: Stop, place: Int, puzzle: Puzzle) -> Bool {
  0 <= stop.crease <= puzzle.cloth.size
    and 0 <= place <= puzzle.secret.size
    and not pleating.hides(stop.crease - 1)
    and shown_before(pleating, stop.crease, puzzle.cloth).size == place
    and stop.is_wrong
      == (shown_before(pleating, stop.crease, puzzle.cloth) != puzzle.secret[..place])
}

// A route has only whole folds, and none beyond its stop.
spec fn is_route(pleating: Pleating, stop: Stop, place: Int, puzzle: Puzzle) -> Bool {
  pleating.cloth_width == puzzle.cloth.size
    and pleating.pleats.all(
      pleat => is_whole_fold(pleat, puzzle.cloth) and pleat.end() < stop.crease
    )
    and comes_to(pleating, stop, place, puzzle)
}

spec fn are_routes(routes: Map<Stop, Pleating>, place: Int, puzzle: Puzzle) -> Bool {
  every stop, pleating in routes { is_route(pleating, stop, place, puzzle) }
}

// Every false fit comes to one of the routes' stops.
spec fn misses_none(routes: Map<Stop, Pleating>, place: Int, puzzle: Puzzle) -> Bool {
  every pleating: Pleating {
    if is_false_fit(puzzle, pleating) {
      any stop, _ in routes { comes_to(pleating, stop, place, puzzle) }
    }
  }
}

// Whether `next` has each stop that can follow this one.
spec fn goes_on_from(
  stop: Stop,
  next: Map<Stop, Pleating>,
  place: Int,
  puzzle: Puzzle,
  folds: [Pleat],
) -> Bool {
  if stop.crease < puzzle.cloth.size {
    next.has(stop.after(stop.crease, place, puzzle)) and every fold in folds {
      if fold.start == stop.crease { next.has(stop.after(fold.end(), place, puzzle)) }
    }
  } else {
    true
  }
}

proof fn same_so_far(a: Pleating, b: Pleating, crease: Int, cloth: [Column]) {
  require 0 <= crease <= cloth.size,
    every column in 0..crease { a.hides(column) == b.hides(column) }
  claim shown_before(a, crease, cloth) == shown_before(b, crease, cloth)

  filter_same(range_list(0, crease), column => not a.hides(column), column => not b.hides(column))
}

proof fn shown_next(pleating: Pleating, column: Int, cloth: [Column]) {
  require 0 <= column < cloth.size
  claim shown_before(pleating, column + 1, cloth)
    == shown_before(pleating, column, cloth)
      + (if pleating.hides(column) { [] } else { [cloth[column]] })
}

proof fn shown_between(pleating: Pleating, from: Int, to: Int, cloth: [Column]) {
  require 0 <= from <= to <= cloth.size
  claim shown_before(pleating, from, cloth).size <= shown_before(pleating, to, cloth).size
  claim if every column in from..to { pleating.hides(column) } {
    shown_before(pleating, from, cloth) == shown_before(pleating, to, cloth)
  }

  decreases to - from

  if from < to { shown_between(pleating, from, to - 1, cloth) }
}

proof fn one_more_column(pleating: Pleating, stop: Stop, column: Int, place: Int, puzzle: Puzzle) {
  require comes_to(pleating, stop, place, puzzle) and place < puzzle.secret.size
  require stop.crease <= column < puzzle.cloth.size and not pleating.hides(column)
  require every other in stop.crease..column { pleating.hides(other) }
  claim comes_to(pleating, stop.after(column, place, puzzle), place + 1, puzzle)

  shown_between(pleating, stop.crease, column, puzzle.cloth)
  shown_next(pleating, column, puzzle.cloth)
}

proof fn all_is_shown(pleating: Pleating, cloth: [Column]) {
  require pleating.cloth_width == cloth.size
  claim shown_before(pleating, cloth.size, cloth) == showing(cloth, pleating)
  claim showing(cloth, pleating).size == pleating.width()
}

// The first column that a pleating shows from a crease on, if no pleat lies across that crease.
spec fn next_shown(pleating: Pleating, crease: Int) -> Int {
  if pleating.pleats.first_where(pleat => pleat.hides(crease)) is some(fold) {
    fold.end()
  } else {
    crease
  }
}

// A false fit has no fold at the cloth's edge, so it fills the rail just when its cloth runs out.
proof fn goes_to_the_edge(pleating: Pleating, stop: Stop, place: Int, puzzle: Puzzle) {
  require is_false_fit(puzzle, pleating) and comes_to(pleating, stop, place, puzzle)

  spec column = next_shown(pleating, stop.crease)
  claim (place == puzzle.secret.size) == (stop.crease == puzzle.cloth.size)
  claim if place == puzzle.secret.size { stop.is_wrong }
  claim if place < puzzle.secret.size {
    stop.crease <= column < puzzle.cloth.size
      and comes_to(pleating, stop.after(column, place, puzzle), place + 1, puzzle)
  }

  all_is_shown(pleating, puzzle.cloth)
  if stop.crease < puzzle.cloth.size {
    shown_between(pleating, stop.crease, column, puzzle.cloth)
    shown_next(pleating, column, puzzle.cloth)
    shown_between(pleating, column + 1, puzzle.cloth.size, puzzle.cloth)
  }
}

proof fn still_misses_none(
  routes: Map<Stop, Pleating>,
  next: Map<Stop, Pleating>,
  place: Int,
  puzzle: Puzzle,
  folds: [Pleat],
) {
  require 0 <= place < puzzle.secret.size and misses_none(routes, place, puzzle)
  require are_whole_folds(folds, puzzle.cloth)
  require every stop, _ in routes { goes_on_from(stop, next, place, puzzle, folds) }
  claim misses_none(next, place + 1, puzzle)

  prove every pleating: Pleating {
    every stop, _ in routes {
      if is_false_fit(puzzle, pleating) and comes_to(pleating, stop, place, puzzle) {
        any later, _ in next { comes_to(pleating, later, place + 1, puzzle) }
      }
    }
  } by {
    goes_to_the_edge(pleating, stop, place, puzzle)
    prove next.has(stop.after(next_shown(pleating, stop.crease), place, puzzle))
  }
}

proof fn ends_in_a_false_fit(routes: Map<Stop, Pleating>, end: Stop, puzzle: Puzzle) {
  spec place = puzzle.secret.size

  require are_routes(routes, puzzle.secret.size, puzzle)
    and misses_none(routes, puzzle.secret.size, puzzle)
  require end.crease == puzzle.cloth.size and end.is_wrong

  claim if routes.get(end) is some(pleating) { is_false_fit(puzzle, pleating) }
  claim if not routes.has(end) {
    every pleating: Pleating { not is_false_fit(puzzle, pleating) }
  }

  if routes.get(end) is some(pleating) { all_is_shown(pleating, puzzle.cloth) }
  prove every pleating: Pleating {
    every stop, _ in routes {
      if is_false_fit(puzzle, pleating) and comes_to(pleating, stop, place, puzzle) { stop == end }
    }
  } by {
    goes_to_the_edge(pleating, stop, place, puzzle)
  }
}
