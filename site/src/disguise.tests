import ./cloth { Ink, Point }
import ./curves
import ./drawing { Shape }
import ./helpers { Press, Presses, HandSpot, cuts_at, drawn, points_at, wedge }
import ./outline { read_outline }
import ./seam { Seam }

type Across = Int where 0 <= it <= 2399
type Down = Int where 0 <= it <= 2000
data Segment { ink: Ink, from: (Across, Down), to: (Across, Down) }

fn picture_of(segments: [Segment]) -> List<Stroke> {
  segments.map(segment => {
    Stroke { ink: segment.ink, points: points_at([segment.from, segment.to]) }
  })
}

test "no line is broken on the flat curtain, and every line meets across the solution" (
  segments: List<Segment>,
  pleat_count: PleatCount,
  seed: u16,
) {
  set_time_limit(120s)
  puzzle = disguise(picture_of(segments), pleat_count, seed) else {
    expect segments.all(segment => segment.from.0 / 100 == segment.to.0 / 100)
    return
  }

  expect puzzle.secret == cloth.cut_into_columns(picture_of(segments), 24)
  expect 1 <= puzzle.solution.pleats.size <= pleat_count and puzzle.cloth.size <= 54
  expect_unbroken(puzzle)
}

fn expect_unbroken(puzzle: Puzzle) {
  expect puzzle.solution.pleats.all(pleat => Seam.across(pleat, puzzle.cloth).is_whole())
  for crease in 1..puzzle.cloth.size {
    arriving = puzzle.cloth[crease - 1].right_ends.map(end => (Int(end.ink), end.y))
    leaving = puzzle.cloth[crease].left_ends.map(end => (Int(end.ink), end.y))
    expect arriving.sorted() == leaving.sorted()
  }
}

// A stroke crosses a crease just when its points aren't all in one column.
fn expect_seamless_disguise(picture: [Stroke], pleat_count: PleatCount, seed: Int) {
  is_narrow = picture.all(stroke => Set.of(stroke.points.map(point => point.x / 100)).size == 1)
  made = disguise(picture, pleat_count, seed)
  expect (made is none) == is_narrow
  puzzle = made else return
  expect_unbroken(puzzle)

  // A blank column would give its strip away.
  for column, print in puzzle.cloth {
    if puzzle.solution.hides(column) { expect not print.strokes.is_empty() }
  }
}

test "whatever the pen and the stamps draw across a crease gets a puzzle with no broken line" (
  presses: Presses,
  pleat_count: PleatCount,
  seed: u16,
) {
  set_time_limit(120s)
  expect_seamless_disguise(drawn(presses).picture(), pleat_count, seed)
}

// A shape that runs off the cloth is squashed flat along its edge.
test "so does each tool at the cloth's edges and corners, clicked or dragged right across" {
  set_time_limit(120s)
  shape = each(Shape.all)
  spots = [(0, 0), (24, 0), (0, 20), (24, 20), (12, 0), (12, 20), (1, 10), (23, 10)].map(
    ((crease, row)) => HandSpot { crease, row, right: 0, down: 0 }
  )
  for seed, from in spots {
    for to in [from, spots[(seed + 3) % spots.size]] {
      expect_seamless_disguise(
        drawn([Press { shape, ink: :navy, from, path: [to] }]).picture(),
        6,
        seed,
      )
    }
  }
}

test "a wide picture gets all the pleats asked for, with ink in each hidden column" (
  pleat_count: PleatCount,
  seed: u16,
) {
  set_time_limit(120s)
  puzzle = disguise(read_outline("M 0 50 L 239 150"), pleat_count, seed) else panic("no puzzle")
  expect puzzle.solution.pleats.size == pleat_count
  expect puzzle.cloth.all(column => not column.strokes.is_empty())
}

test "a small picture gets fewer pleats, and one that crosses no crease gets none" {
  expect disguise(read_outline("M 115 50 L 125 50"), 6, 1)?.solution.pleats.size == 1
  expect disguise(read_outline("M 115 20 L 115 180"), 3, 1) is none
  expect disguise([], 3, 1) is none
}

test "the seed decides the disguise" {
  picture = read_outline("O 120 100 80")
  expect disguise(picture, 3, 7) == disguise(picture, 3, 7)
  expect disguise(picture, 3, 7) != disguise(picture, 3, 8)
}

test "a dense scribble is carried across the strip, with none of its lines lost" {
  scribble = Stroke {
    ink: :navy,
    points: List.filled_by(1801, i => Point { x: 1190 + 20 * (i % 2), y: 100 + i }),
  }

  puzzle = disguise([scribble], 6, 1) else panic("no puzzle")
  [pleat] = puzzle.solution.pleats else panic("only one crease is crossed")
  expect puzzle.cloth[pleat.start].left_ends.size == 1800
  expect Seam.across(pleat, puzzle.cloth).summary() == "all 1800 lines meet"
}

// This goes by where the dry ink lies, as a player does, and not by the points that make it up.
fn look_alike(a: Column, b: Column) -> Bool { lies_on(a, b) and lies_on(b, a) }

fn lies_on(upper: Column, lower: Column) -> Bool {
  upper.strokes.all(stroke => {
    paths = lower.strokes.filter(it => it.ink.dry() == stroke.ink.dry()).map(it => it.path())
    stroke.path().all(spot => paths.any(path => curves.passes_near(path, spot, 10.0)))
  })
}

// With this seed, a vine runs dead level through a column that no other doodle reaches.
test "a pleat that's slid along a level line is accepted, or else looks wrong" {
  line = Segment { ink: :sky, from: (10, 1865), to: (2390, 1865) }
  puzzle = disguise(picture_of([line]), 4, 1294) else panic("no puzzle")
  pleat = each(puzzle.solution.pleats)
  var slid = copy puzzle.solution
  slid.let_out(pleat)
  expect slid.pinch(Pleat { start: pleat.start + each(-1, 1), depth: pleat.depth })
  shown = slid.shown().map(column => puzzle.cloth[column])
  looks_right = every place in 0..24 { look_alike(shown[place], puzzle.secret[place]) }
  expect (puzzle.judge(slid) == :solved) == looks_right
}

// A column's print, moved to the cloth's first column and kept clear of its crease.
fn forged(column: Column) -> List<Stroke> {
  column.strokes.map(stroke => {
    Stroke { ..stroke, points: stroke.points.map(point => Point { ..point, x: min(point.x, 99) }) }
  })
}

// Any other pleating that fits the rail shows some hidden column, and so it looks wrong. A match by
// chance is rare, so this copies a doodle into the picture, where it can't change the doodling.
test "no hidden column looks like one of the picture's, whatever is drawn" (
  presses: Presses,
  pleat_count: PleatCount,
  seed: u16,
  choice: u8,
) {
  set_time_limit(120s)
  picture = drawn(presses).picture().filter(stroke => stroke.points.all(point => point.x >= 100))
  doodled = doodled_columns(disguise(picture, pleat_count, seed) else return)
  forgery = forged(doodled[Int(choice) % doodled.size])
  puzzle = disguise(picture + forgery, pleat_count, seed) else panic("no puzzle")
  expect doodled_columns(puzzle).count(hidden => puzzle.secret.any(it => look_alike(hidden, it)))
    == 0
}

fn doodled_columns(puzzle: Puzzle) -> List<Column> {
  puzzle.solution.pleats.flat_map(pleat => puzzle.cloth[pleat.start..pleat.end()].list())
}

fn strips(puzzle: Puzzle) -> List<(Int, Int)> {
  puzzle.solution.pleats.map(pleat => (pleat.start, pleat.end() - 1))
}

test "cuts by hand decide the strips, and the seed only the doodles" {
  cuts = cuts_at([(5, 2), (12, 4), (18, 3)])
  [first, second] =
    [0, 1].filter_map(seed => tailor(wedge().picture(), cuts, seed)) else panic("no puzzle")
  expect first.cloth.size == 42 and strips(first) == [(5, 8), (16, 23), (30, 35)]
  expect second.solution == first.solution and second.cloth != first.cloth
  expect tailor(wedge().picture(), cuts_at([(22, 2)]), 0) is none
}

test "the page's own cuts are within the limits, and hide the same strips if they're made by hand" (
  presses: Presses,
  pleat_count: PleatCount,
  seed: u16,
) {
  set_time_limit(120s)
  picture = drawn(presses).picture()
  by_hand = tailor(picture, page_cuts(picture, pleat_count, seed), seed)
  expect by_hand?.solution == disguise(picture, pleat_count, seed)?.solution
  if by_hand is some(puzzle) { expect_unbroken(puzzle) }
}

test "no line is broken by cuts at the first and last creases" {
  cuts = cuts_at([(1, 2), (3, 4), (21, 4), (23, 2)])
  puzzle = tailor(read_outline("M 1 50 L 239 150"), cuts, 0) else panic("no puzzle")
  expect strips(puzzle) == [(1, 4), (7, 14), (33, 40), (43, 46)]
  expect_unbroken(puzzle)
}
