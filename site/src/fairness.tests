import ./cloth { LineEnd, Point, Stroke }
import ./game { Game }
import ./helpers { penned, pleated, wedge }
import ./levels { Level }
import ./secret { Secret }
import ./words

const said_of_a_false_fit =
  "It fits, and every line meets, but a pleat is hiding part of the picture."

// A false fit is what the game says this of. So this asks the game, and not the search.
fn is_called_false(puzzle: Puzzle, pleating: Pleating) -> Bool {
  words.status(Game(puzzle, kept: pleating.pleats), "A name") == said_of_a_false_fit
}

// Every way to hide this many more columns, to the right of a crease.
fn pleatings_from(pleating: Pleating, crease: Int, hidden: Int) -> List<Pleating> {
  if hidden == 0 { return [pleating] }
  var found = List<Pleating>()
  for start in crease..pleating.cloth_width {
    for depth in 1..=hidden / 2 {
      var next = copy pleating
      if not next.pinch(Pleat { start, depth }) { continue }
      found += pleatings_from(next, start + 2 * depth + 1, hidden - 2 * depth)
    }
  }

  found
}

// With so few kinds of column, folds often meet, and other pleats often show the secret too.
type Height = low | high | bare
data Print { left: Height, right: Height, is_dotted: Bool }
type Depth = Int where 1 <= it <= 3

fn Height.ends(self) -> List<LineEnd> {
  if self == :bare { [] } else { [LineEnd { ink: :kelp, y: 100 * Int(self) }] }
}

fn Print.column(self) -> Column {
  dots: List<Stroke> = if @is_dotted {
    [Stroke { ink: :kelp, points: [Point { x: 5, y: 5 }] }]
  } else {
    []
  }

  Column { strokes: dots, left_ends: @left.ends(), right_ends: @right.ends() }
}

test "a false fit is found just when trying every pleating finds one, and is the simplest" (
  prints: List<Print>,
  start: u8,
  depth: Depth,
) {
  set_time_limit(120s)
  plain = Print { left: :low, right: :low, is_dotted: false }
  cloth = List.filled_by(11, i => (prints.get(i) else plain).column())
  solution = pleated(11, [(Int(start) % (12 - 2 * depth), depth)])
  puzzle = Puzzle(showing(cloth, solution), solution, cloth)
  wrong = pleatings_from(Pleating.flat(11), 0, 2 * depth).filter(it => is_called_false(puzzle, it))
  found = false_fit(puzzle)
  expect found?.pleats.size == wrong.map(pleating => pleating.pleats.size).min()
  if found is some(pleating) { expect wrong.has(pleating) }
}

// Each column is given by the heights of its one line, at its left and at its right.
fn lined(heights: [(Int, Int)], solution: Pleating) -> Puzzle {
  cloth = heights.map(((left, right)) => Column {
    left_ends: [LineEnd { ink: :kelp, y: left }],
    right_ends: [LineEnd { ink: :kelp, y: right }],
  })

  Puzzle(showing(cloth, solution), solution, cloth)
}

test "a false fit may have more pleats than the solution, each only 1 deep" {
  heights = [(0, 100), (100, 200), (200, 100), (100, 300), (300, 400), (400, 300), (300, 500)]
  puzzle = lined(heights, pleated(7, [(1, 2)]))
  expect false_fit(puzzle) == pleated(7, [(1, 1), (4, 1)])
}

test "other pleats that show the secret aren't a false fit" {
  expect false_fit(lined([(100, 100); 9], pleated(9, [(3, 2)]))) is none
}

test "the eight curtains and the wedge are fair" {
  set_time_limit(120s)
  recipe =
    each(Level.all.map(it => it.recipe()) + [Secret { drawing: wedge(), pleat_count: 1 }.recipe()])
  expect false_fit(recipe.puzzle() else panic("no puzzle")) is none
}

test "a level line is unfair, with one pleat or with six" {
  drawing = penned([[(50, 1000), (2350, 1000)]])
  puzzle = Secret { drawing, pleat_count: each(1, 6) }.recipe().puzzle() else panic("no puzzle")
  expect is_called_false(puzzle, false_fit(puzzle) else panic("it was called fair"))
}

test "a report is only of its own curtain, down to the doodles" {
  secret = Secret { drawing: wedge(), pleat_count: 1 }
  report = Report.on(secret)
  expect report.fairness_of(secret) == :fair
  expect report.fairness_of(Secret { ..secret, seed: 1 }) == :unknown
  expect Report.on(Secret {}).fairness_of(Secret {}) == :unknown
}
