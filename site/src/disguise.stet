// Turns a picture into a puzzle, by choosing where to cut it and how far to spread it.
import random { Rng }
import ./cloth { Column, Stroke, column_width }
import ./cuts {
  Cut, are_apart, are_within_limits, broken_limit, columns_of, is_crossed, least_depth,
  least_spacing, most_cuts, most_depth, most_total_depth,
}
import ./doodles
import ./pleating { Pleat, Pleating }
import ./promised
import ./puzzle { Puzzle }
import ./smudge { Smudge }

// promised.stet looks for this here, and can't be edited. Other files take it from cloth.stet.
pub const rail_width = cloth.rail_width

// Cuts keep away from the edges if they can, since a picture's subject is usually in the middle.
const edge_margin = 3

// The page deepens its cuts once for each cut, and this many times more.
const spare_deepenings = 2

pub type PleatCount = Int where 1 <= it <= most_cuts

// A picture that crosses few creases gets fewer pleats than were asked for. One that crosses none
// makes no puzzle, since there'd be no lines to match.
pub fn disguise(picture: [Stroke], pleat_count: PleatCount, seed: Int) -> Puzzle? {
  claim never panics
  claim terminates
  claim (result is not none) == any crease in 1..rail_width { is_crossed(picture, crease) }
  claim if result is some(puzzle) { puzzle.rail_width() == rail_width }
  claim if result is some(puzzle) { puzzle.secret == cloth.cut_into_columns(picture, rail_width) }

  // There's always something to do, and never more cloth than a small screen can take.
  claim if result is some(puzzle) {
    1 <= puzzle.solution.pleats.size <= pleat_count
      and puzzle.solution.pleats.all(pleat => 2 <= pleat.depth <= 4)
      and rail_width < puzzle.cloth.size <= 54
  }

  // A link's strips never change, whatever is doodled in them.
  claim if result is some(puzzle) {
    promised.is_solution(puzzle.solution, puzzle.secret, pleat_count, seed)
  }

  var rng = random.new(seed)
  secret = columns_of(picture)
  cuts = choose_cuts(secret, pleat_count, edit rng)
  if cuts.is_empty() { return none }

  // It has fewer pleats than were asked for only if there was nowhere left to cut.
  prove cuts.size == pleat_count
    or every crease in 1..rail_width { not can_cut(secret, cuts.map(cut => cut.crease), crease) }

  spread(secret, cuts, edit rng)
}

// The cuts that `disguise` makes, without the work of doodling. There are none if it makes no
// puzzle.
pub fn page_cuts(picture: [Stroke], pleat_count: PleatCount, seed: Int) -> List<Cut> {
  spec promise =
    promised.cuts_and_depths(cloth.cut_into_columns(picture, rail_width), pleat_count, seed)
  claim never panics
  claim terminates
  claim result.map(cut => cut.crease) == promise.0 and result.map(cut => cut.depth) == promise.1
  claim if any crease in 1..rail_width { is_crossed(picture, crease) } {
    are_within_limits(result, picture)
  } else {
    result.is_empty()
  }

  var rng = random.new(seed)
  choose_cuts(columns_of(picture), pleat_count, edit rng)
}

// Disguises a picture that was cut by hand, so the seed only decides the doodles.
pub fn tailor(picture: [Stroke], cuts: [Cut], seed: Int) -> Puzzle? {
  claim never panics
  claim terminates
  claim (result is not none) == are_within_limits(cuts, picture)
  claim if result is some(puzzle) {
    puzzle.secret == cloth.cut_into_columns(picture, rail_width)
      and is_cut_at(puzzle.solution, cuts)
      and rail_width < puzzle.cloth.size <= 54
  }

  if broken_limit(cuts, picture) is not none { return none }
  var rng = random.new(seed)
  spread(columns_of(picture), cuts, edit rng)
}

// Whether it hides a strip of twice each cut's depth at that cut, and nothing else. This is what a
// link's cuts mean, so like promised.stet, it must never be edited.
pub spec fn is_cut_at(solution: Pleating, cuts: [Cut]) -> Bool {
  (creases, depths) = (cuts.map(cut => cut.crease), cuts.map(cut => cut.depth))
  solution.cloth_width == 24 + 2 * depths.sum()
    and promised.has_pleats(solution, creases, depths, cuts.size)
}

// Lets a doodled strip into the secret at each cut.
fn spread(secret: [Column], cuts: [Cut], edit rng: Rng) -> Puzzle {
  proved require secret.size == rail_width and cuts.all(cut => 1 <= cut.crease < rail_width)
  proved require are_apart(cuts) and cuts.all(cut => 2 <= cut.depth <= 4)
  proved require cuts.sum(cut => cut.depth) <= most_total_depth
  spec creases = cuts.map(cut => cut.crease)
  spec depths = cuts.map(cut => cut.depth)
  claim never panics
  claim result.secret == secret and result.cloth.size == rail_width + 2 * depths.sum()
  claim is_cut_at(result.solution, cuts)
  claim result.solution.pleats.all(pleat => 2 <= pleat.depth <= 4)

  var solution = Pleating.flat(rail_width + 2 * cuts.sum(cut => cut.depth))
  var strokes = List<Stroke>(), hidden = 0
  for i, cut in cuts {
    invariant solution.cloth_width == rail_width + 2 * depths.sum()
    invariant hidden == 2 * depths[..i].sum() and solution.width() == solution.cloth_width - hidden
    invariant solution.pleats.size == i and solution.pleats.all(pleat => 2 <= pleat.depth <= 4)
    invariant every pleat in solution.pleats { pleat.end() <= cuts[i - 1].crease + hidden }
    invariant promised.has_pleats(solution, creases, depths, i)

    pleat = Pleat { start: cut.crease + hidden, depth: cut.depth }
    is_accepted = solution.pinch(pleat)
    prove is_accepted
    hidden += pleat.width()
    (left, right) = (pleat.start * column_width, pleat.end() * column_width)
    strokes += doodles.fill_strip(left, right, secret[cut.crease].left_ends, edit rng)
  }

  var doodled = cloth.cut_into_columns(strokes, solution.cloth_width)
  smudges = secret.map(column => Smudge.of(column))
  for column in 0..solution.cloth_width {
    if solution.hides(column) { doodles.set_apart(edit doodled[column], smudges, edit rng) }
  }

  Puzzle(secret, solution, doodled)
}

// The page's own cuts, from left to right.
fn choose_cuts(secret: [Column], count: PleatCount, edit rng: Rng) -> List<Cut> {
  creases = choose_creases(secret, count, edit rng)
  if creases.is_empty() { return [] }
  depths = choose_depths(creases.size, edit rng)
  List.filled_by(creases.size, i => Cut { crease: creases[i], depth: depths[i] })
}

spec fn has_lines(secret: [Column], crease: Int) -> Bool {
  1 <= crease < secret.size and not secret[crease].left_ends.is_empty()
}

spec fn are_too_close(a: Int, b: Int) -> Bool { (a - b).abs() < 2 }

spec fn can_cut(secret: [Column], creases: [Int], crease: Int) -> Bool {
  has_lines(secret, crease) and creases.all(other => not are_too_close(other, crease))
}

// Picks creases that are well apart, from left to right. About six lines crossing is best, since
// fewer give the player too little to go on, and more make a knot.
fn choose_creases(secret: [Column], count: PleatCount, edit rng: Rng) -> List<Int> {
  claim same as promised.choose_cuts
  claim result.all(crease => has_lines(secret, crease))
  claim every i in 1..result.size { result[i - 1] + 2 <= result[i] }

  // It only picks too few if there's nowhere left to cut.
  claim result.size <= count
  claim result.size == count
    or every crease in 1..secret.size { not can_cut(secret, result, crease) }

  var creases = List<Int>()
  for share in 1..=count {
    invariant creases.size == share - 1 and creases.all(crease => has_lines(secret, crease))
    invariant every later in 0..creases.size {
      every earlier in 0..later { not are_too_close(creases[earlier], creases[later]) }
    }

    even_spot = edge_margin + (2 * share - 1) * (secret.size - 2 * edge_margin) / (2 * count)
    var choices = List<(Int, Int)>()
    for crease in 1..secret.size {
      invariant choices.all(((_, choice)) => can_cut(secret, creases, choice))
      invariant if choices.is_empty() {
        every passed in 1..crease { not can_cut(secret, creases, passed) }
      }

      lines = secret[crease].left_ends.size
      if lines == 0 or creases.any(other => (other - crease).abs() < least_spacing) { continue }
      appeal = -(lines - 6).abs() - 3 * (crease - even_spot).abs() + rng.below(4)
      choices.push((appeal, crease))
    }

    (_, best) = choices.max() else break
    creases.push(best)
  }

  creases.sorted()
}

// Begins with the shallowest cuts, and deepens some at random.
fn choose_depths(count: PleatCount, edit rng: Rng) -> List<Int> {
  claim same as promised.choose_depths
  claim result.size == count and result.all(depth => 2 <= depth <= 4)
  claim result.sum() <= most_total_depth

  var depths = List.filled(count, least_depth)
  for _ in 0..min(count + spare_deepenings, most_total_depth - least_depth * count) {
    at = rng.below(count)
    depths[at] = min(depths[at] + 1, most_depth)
  }

  depths
}
