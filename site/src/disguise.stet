// Turns a picture into a puzzle, by choosing where to cut it and how far to spread it.
import random { Rng }
import ./cloth { Column, Stroke, column_width }
import ./doodles
import ./pleating { Pleat, Pleating }
import ./puzzle { Puzzle }

// Every secret is this many columns wide, and so is the rail.
pub const rail_width = 24

// With more cloth than this, the columns would be too thin to pinch on a small screen.
const most_total_depth = 15

// Cuts keep away from the edges if they can, since a picture's subject is usually in the middle.
const edge_margin = 3

pub type PleatCount = Int where 1 <= it <= 6

// A picture that crosses few creases gets fewer pleats than were asked for. One that crosses none
// makes no puzzle, since there'd be no lines to match.
pub fn disguise(picture: [Stroke], pleat_count: PleatCount, seed: Int) -> Puzzle? {
  claim if result is some(puzzle) { puzzle.rail_width() == rail_width }
  claim if result is some(puzzle) { puzzle.secret == cloth.cut_into_columns(picture, rail_width) }

  var rng = random.new(seed)
  secret = cloth.cut_into_columns(picture, rail_width)
  cuts = choose_cuts(secret, pleat_count, edit rng)
  if cuts.is_empty() { return none }

  depths = choose_depths(cuts.size, edit rng)
  var solution = Pleating.flat(rail_width + 2 * depths.sum()), strokes = List<Stroke>()
  for i, cut in cuts {
    pleat = Pleat { start: cut + 2 * depths[..i].sum(), depth: depths[i] }
    solution.pinch(pleat)
    (left, right) = (pleat.start * column_width, pleat.end() * column_width)
    strokes += doodles.fill_strip(left, right, secret[cut].left_ends, edit rng)
  }

  Puzzle(secret, solution, cloth.cut_into_columns(strokes, solution.cloth_width))
}

// Picks creases that are well apart, from left to right. About six lines crossing is best, since
// fewer give the player too little to go on, and more make a knot.
fn choose_cuts(secret: [Column], count: Int, edit rng: Rng) -> List<Int> {
  var cuts = List<Int>()
  for share in 1..=count {
    even_spot = edge_margin + (2 * share - 1) * (secret.size - 2 * edge_margin) / (2 * count)
    var choices = List<(Int, Int)>()
    for crease in 1..secret.size {
      lines = secret[crease].left_ends.size
      if lines == 0 or cuts.any(cut => (cut - crease).abs() < 2) { continue }
      appeal = -(lines - 6).abs() - 3 * (crease - even_spot).abs() + rng.below(4)
      choices.push((appeal, crease))
    }

    (_, best) = choices.max() else break
    cuts.push(best)
  }

  cuts.sorted()
}

// Each pleat is from two to four columns deep. A shallower one has no room for doodles.
fn choose_depths(count: Size, edit rng: Rng) -> List<Int> {
  var depths = List.filled(count, 2)
  for _ in 0..min(count + 2, most_total_depth - 2 * count) {
    at = rng.below(count)
    depths[at] = min(depths[at] + 1, 4)
  }

  depths
}
