import ./helpers { pleated }

fn pinch(place: Int, steps: Int, pleats: [(Int, Int)] = []) -> Attempt {
  Grip { hold: :crease(place), steps }.attempt(pleated(14, pleats))
}

fn slide(which: Int, steps: Int, pleats: [(Int, Int)]) -> Attempt {
  pleating = pleated(14, pleats)
  Grip { hold: :peg(pleating.pleats[which]), steps }.attempt(pleating)
}

test "a pinch hides the cloth that the hand passes over, in either direction" {
  expect pinch(5, 2).pleat == Pleat { start: 5, depth: 2 }
  expect pinch(5, -2).pleat == Pleat { start: 1, depth: 2 }
  expect pinch(5, 0) == Attempt { pleating: pleated(14, []) }
}

test "places skip the cloth that's hidden" {
  expect pinch(5, 1, pleats: [(1, 2)]).pleating == pleated(14, [(1, 2), (9, 1)])
  expect place_of(Pleat { start: 9, depth: 1 }, pleated(14, [(1, 2), (9, 1)])) == 5
}

test "pulling from a fold deepens it" {
  expect pinch(4, 1, pleats: [(4, 1)]).pleat == Pleat { start: 4, depth: 2 }
  expect pinch(4, -1, pleats: [(4, 1)]).pleat == Pleat { start: 2, depth: 2 }
}

test "a pinch stops at the edge, or at another pleat" {
  expect pinch(5, -9)
    is Attempt { pleat: some(Pleat { start: 1, depth: 2 }), obstacle: some(:edge), .. }
  expect pinch(14, 1) == Attempt { pleating: pleated(14, []), obstacle: :edge }
  blocked = pinch(1, 5, pleats: [(4, 1)])
  expect blocked.pleating == pleated(14, [(1, 1), (4, 1)]) and blocked.obstacle == :another_pleat
}

test "a peg slides its pleat, but not through another" {
  expect slide(1, -1, [(1, 1), (8, 2)]).pleating == pleated(14, [(1, 1), (7, 2)])
  expect slide(1, 9, [(1, 1), (8, 2)]).pleating == pleated(14, [(1, 1), (10, 2)])
  blocked = slide(0, 11, [(1, 1), (6, 1)])
  expect blocked.pleat == Pleat { start: 4, depth: 2 } and blocked.obstacle == :another_pleat
}

type Start = Int where 0 <= it <= 13
type Depth = Int where 1 <= it <= 3
type Pull = Int where -8 <= it <= 8

fn messy(pleats: [(Start, Depth)]) -> Pleating {
  var pleating = Pleating.flat(14)
  for (start, depth) in pleats { pleating.pinch(Pleat { start, depth }) }
  pleating
}

// This model only knows the row of columns that show, and not the pleats.
test "a pinch takes pairs of columns out of the row, until it comes to a fold or an end" (
  pleats: List<(Start, Depth)>,
  steps: Pull,
) {
  pleating = messy(pleats)
  for place in 0..=pleating.width() {
    row = pleating.shown()
    var from = place, to = place
    for _ in 0..steps.abs() {
      (left, right) = if steps > 0 { (from, to + 2) } else { (from - 2, to) }
      if left < 0 or right > row.size or row[right - 1] - row[left] != right - 1 - left { break }
      (from, to) = (left, right)
    }

    attempt = Grip { hold: :crease(place), steps }.attempt(pleating)
    expect attempt.pleating.shown() == row[..from] + row[to..]
    expect (attempt.obstacle is none) == (to - from == 2 * steps.abs())
    if attempt.pleat is some(made) { expect pleat_at(from, attempt.pleating) == made }
  }
}
