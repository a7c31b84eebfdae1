// Turns a picture into a puzzle, by choosing where to cut it and how far to spread it.
import random { Rng }
import ./cloth { Column, Stroke, column_width }
import ./cuts { Cut, are_within_limits, broken_limit }
import ./doodles
import ./pleating { Pleat, Pleating }
import ./promised
import ./puzzle { Puzzle }
import ./smudge { Smudge }
import ./tracing { lines_in }

// promised.stet looks for this here, and can't be edited. Other files take it from cloth.stet.
pub const rail_width = cloth.rail_width

// With more cloth than this, the columns would be too thin to pinch on a small screen.
pub const most_total_depth = 15

// Cuts keep away from the edges if they can, since a picture's subject is usually in the middle.
const edge_margin = 3

pub type PleatCount = Int where 1 <= it <= 6

// A picture that crosses few creases gets fewer pleats than were asked for. One that crosses none
// makes no puzzle, since there'd be no lines to match.
pub fn disguise(picture: [Stroke], pleat_count: PleatCount, seed: Int) -> Puzzle? {
  claim never panics
  claim terminates
  claim (result is not none) == any crease in 1..rail_width { is_crossed(picture, crease) }
  claim if result is some(puzzle) { puzzle.rail_width() == rail_width }
  claim if result is some(puzzle) { puzzle.secret == cloth.cut_into_columns(picture, rail_width) }

  // There's always something to do, and never more cloth than a small screen can take.
  claim if result is some(puzzle) {
    1 <= puzzle.solution.pleats.size <= pleat_count
      and puzzle.solution.pleats.all(pleat => 2 <= pleat.depth <= 4)
      and rail_width < puzzle.cloth.size <= 54
  }

  // A link's strips never change, whatever is doodled in them.
  claim if result is some(puzzle) {
    promised.is_solution(puzzle.solution, puzzle.secret, pleat_count, seed)
  }

  var rng = random.new(seed)
  secret = columns_of(picture)
  cuts = choose_cuts(secret, pleat_count, edit rng)
  if cuts.is_empty() { return none }

  // It has fewer pleats than were asked for only if there was nowhere left to cut.
  prove cuts.size == pleat_count
    or every crease in 1..rail_width { not can_cut(secret, cuts, crease) }

  depths = choose_depths(cuts.size, edit rng)
  spread(secret, cuts, depths, edit rng)
}

// The cuts that `disguise` makes, without the work of doodling. There are none if it makes no
// puzzle.
pub fn page_cuts(picture: [Stroke], pleat_count: PleatCount, seed: Int) -> List<Cut> {
  spec promise =
    promised.cuts_and_depths(cloth.cut_into_columns(picture, rail_width), pleat_count, seed)
  claim never panics
  claim terminates
  claim result.map(cut => cut.crease) == promise.0 and result.map(cut => cut.depth) == promise.1
  claim if any crease in 1..rail_width { is_crossed(picture, crease) } {
    are_within_limits(result, picture)
  } else {
    result.is_empty()
  }

  var rng = random.new(seed)
  creases = choose_cuts(columns_of(picture), pleat_count, edit rng)
  if creases.is_empty() { return [] }
  depths = choose_depths(creases.size, edit rng)
  List.filled_by(creases.size, i => Cut { crease: creases[i], depth: depths[i] })
}

// Disguises a picture that was cut by hand, so the seed only decides the doodles.
pub fn tailor(picture: [Stroke], cuts: [Cut], seed: Int) -> Puzzle? {
  claim never panics
  claim terminates
  claim (result is not none) == are_within_limits(cuts, picture)
  claim if result is some(puzzle) {
    puzzle.secret == cloth.cut_into_columns(picture, rail_width)
      and is_cut_at(puzzle.solution, cuts)
      and rail_width < puzzle.cloth.size <= 54
  }

  if broken_limit(cuts, picture) is not none { return none }
  var rng = random.new(seed)
  (creases, depths) = (cuts.map(cut => cut.crease), cuts.map(cut => cut.depth))
  spread(columns_of(picture), creases, depths, edit rng)
}

// Whether it hides a strip of twice each cut's depth at that cut, and nothing else. This is what a
// link's cuts mean, so like promised.stet, it must never be edited.
pub spec fn is_cut_at(solution: Pleating, cuts: [Cut]) -> Bool {
  (creases, depths) = (cuts.map(cut => cut.crease), cuts.map(cut => cut.depth))
  solution.cloth_width == 24 + 2 * depths.sum()
    and promised.has_pleats(solution, creases, depths, cuts.size)
}

// Lets a doodled strip into the secret at each cut.
fn spread(secret: [Column], cuts: [Int], depths: [Int], edit rng: Rng) -> Puzzle {
  proved require secret.size == rail_width and cuts.all(cut => 1 <= cut < rail_width)
  proved require every i in 1..cuts.size { cuts[i - 1] + 2 <= cuts[i] }
  proved require depths.size == cuts.size and depths.all(depth => 2 <= depth <= 4)
  proved require depths.sum() <= most_total_depth
  claim never panics
  claim result.secret == secret and result.cloth.size == rail_width + 2 * depths.sum()
  claim promised.has_pleats(result.solution, cuts, depths, cuts.size)
  claim result.solution.pleats.all(pleat => 2 <= pleat.depth <= 4)

  var solution = Pleating.flat(rail_width + 2 * depths.sum()), strokes = List<Stroke>()
  for i, cut in cuts {
    invariant solution.cloth_width == rail_width + 2 * depths.sum()
    invariant solution.width() == solution.cloth_width - 2 * depths[..i].sum()
    invariant solution.pleats.size == i and solution.pleats.all(pleat => 2 <= pleat.depth <= 4)
    invariant every pleat in solution.pleats { pleat.end() <= cuts[i - 1] + 2 * depths[..i].sum() }
    invariant promised.has_pleats(solution, cuts, depths, i)

    pleat = Pleat { start: cut + 2 * depths[..i].sum(), depth: depths[i] }
    is_accepted = solution.pinch(pleat)
    prove is_accepted
    (left, right) = (pleat.start * column_width, pleat.end() * column_width)
    strokes += doodles.fill_strip(left, right, secret[cut].left_ends, edit rng)
  }

  var doodled = cloth.cut_into_columns(strokes, solution.cloth_width)
  smudges = secret.map(column => Smudge.of(column))
  for column in 0..solution.cloth_width {
    if solution.hides(column) { doodles.set_apart(edit doodled[column], smudges, edit rng) }
  }

  Puzzle(secret, solution, doodled)
}

pub spec fn is_crossed(picture: [Stroke], crease: Int) -> Bool {
  any line in lines_in(picture, 0) { line.crosses(crease) }
}

fn columns_of(picture: [Stroke]) -> List<Column> {
  claim result == cloth.cut_into_columns(picture, rail_width)
  claim every crease in 1..rail_width {
    result[crease].left_ends.is_empty() != is_crossed(picture, crease)
  } by {
    tracing.ends_where_crossed(lines_in(picture, 0), crease)
  }

  cloth.cut_into_columns(picture, rail_width)
}

pub fn crossed_creases(picture: [Stroke]) -> List<Int> {
  claim never panics
  claim terminates
  claim every crease: Int {
    result.has(crease) == (1 <= crease < rail_width and is_crossed(picture, crease))
  }

  secret = columns_of(picture)
  var crossed = List<Int>()
  for crease in 1..rail_width {
    if not secret[crease].left_ends.is_empty() { crossed.push(crease) }
  }

  crossed
}

spec fn has_lines(secret: [Column], crease: Int) -> Bool {
  1 <= crease < secret.size and not secret[crease].left_ends.is_empty()
}

spec fn are_apart(a: Int, b: Int) -> Bool { (a - b).abs() >= 2 }

spec fn can_cut(secret: [Column], cuts: [Int], crease: Int) -> Bool {
  has_lines(secret, crease) and cuts.all(cut => are_apart(cut, crease))
}

// Picks creases that are well apart, from left to right. About six lines crossing is best, since
// fewer give the player too little to go on, and more make a knot.
fn choose_cuts(secret: [Column], count: PleatCount, edit rng: Rng) -> List<Int> {
  claim same as promised.choose_cuts
  claim result.all(cut => has_lines(secret, cut))
  claim every i in 1..result.size { result[i - 1] + 2 <= result[i] }

  // It only picks too few if there's nowhere left to cut.
  claim result.size <= count
  claim result.size == count
    or every crease in 1..secret.size { not can_cut(secret, result, crease) }

  var cuts = List<Int>()
  for share in 1..=count {
    invariant cuts.size == share - 1 and cuts.all(cut => has_lines(secret, cut))
    invariant every later in 0..cuts.size {
      every earlier in 0..later { are_apart(cuts[earlier], cuts[later]) }
    }

    even_spot = edge_margin + (2 * share - 1) * (secret.size - 2 * edge_margin) / (2 * count)
    var choices = List<(Int, Int)>()
    for crease in 1..secret.size {
      invariant choices.all(((_, choice)) => can_cut(secret, cuts, choice))
      invariant if choices.is_empty() {
        every passed in 1..crease { not can_cut(secret, cuts, passed) }
      }

      lines = secret[crease].left_ends.size
      if lines == 0 or cuts.any(cut => (cut - crease).abs() < 2) { continue }
      appeal = -(lines - 6).abs() - 3 * (crease - even_spot).abs() + rng.below(4)
      choices.push((appeal, crease))
    }

    (_, best) = choices.max() else break
    cuts.push(best)
  }

  cuts.sorted()
}

// Each pleat is from two to four columns deep. A shallower one has no room for doodles.
fn choose_depths(count: PleatCount, edit rng: Rng) -> List<Int> {
  claim same as promised.choose_depths
  claim result.size == count and result.all(depth => 2 <= depth <= 4)
  claim result.sum() <= most_total_depth

  var depths = List.filled(count, 2)
  for _ in 0..min(count + 2, most_total_depth - 2 * count) {
    at = rng.below(count)
    depths[at] = min(depths[at] + 1, 4)
  }

  depths
}
