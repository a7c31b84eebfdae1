import ./drawing { nearest_on_cloth }
import ./helpers { cut_wedge_code, cuts_at, points_at, wedge, wedge_code }

type Coordinate = Int where 0 <= it <= 2400
data Stamp { shape: Shape, ink: Ink, from: (Coordinate, Coordinate), to: (Coordinate, Coordinate) }

// Any stamp that there's no ink for is left out.
fn stamped(stamps: [Stamp]) -> Drawing {
  var drawing = Drawing.blank()
  for stamp in stamps {
    points = points_at([stamp.from, stamp.to]).map(point => nearest_on_cloth(point))
    _ = drawing.add(Mark { shape: stamp.shape, ink: stamp.ink, points })
  }

  drawing
}

// This uses the page's own writer, unlike links.tests.
fn in_letters(numbers: [Int]) -> Text {
  var code = ""
  put(edit code, numbers)
  code
}

test "a secret comes back from its code, but not if that's cut short or added to" (
  title: Title,
  stamps: List<Stamp>,
  pleat_count: PleatCount,
  seed: Seed,
  cut: u16,
) {
  secret = Secret { title, drawing: stamped(stamps), pleat_count, seed }
  code = secret.code()
  expect Secret.from_code(code) == secret
  expect Secret.from_code(code[..Int(cut) % code.size]) is none
  expect Secret.from_code(code + "A") is none
}

test "a damaged code is refused, or else opens without a panic" (
  stamps: List<Stamp>,
  at: u16,
  byte: u8,
) {
  set_time_limit(120s)
  var bytes = Secret { drawing: stamped(stamps[..min(stamps.size, 3)]) }.code().into_bytes()
  bytes[Int(at) % bytes.size] = letters[byte % 64]
  secret = Secret.from_code(bytes.utf8_lossy()) else return
  if secret.recipe().puzzle() is some(puzzle) { expect puzzle.judge(puzzle.solution) == :solved }
}

test "a code is refused if it goes off the cloth, or uses too much ink" {
  expect Secret.from_code(in_letters([1, 4, 0, 0, 0, 1, 0, 0, 0, 1, 2390, 50])) is not none
  expect Secret.from_code(in_letters([1, 4, 0, 0, 0, 1, 0, 0, 0, 1, 2391, 50])) is none

  // Each of these lines takes 2440 of the 200,000 threads of ink.
  long_line: List<Int> = [0, 0, 0, 2, 10, 10, 2390, 10]
  for (count, is_accepted) in [(81, true), (82, false)] {
    code = in_letters([1, 4, 0, 0, 0, count]) + in_letters(long_line).repeat(count)
    expect (Secret.from_code(code) is not none) == is_accepted
  }
}

// If this changes, the links that people have already sent will break.
test "a code keeps its form" {
  stamp = Stamp { shape: :fish, ink: :coral, from: (64, 65), to: (130, 10) }
  secret = Secret { title: "Hi", drawing: stamped([stamp]), pleat_count: 3, seed: 4095 }
  expect secret.code() == "ABAD__ACBIBpAAABADADAAACBABBCCAK"
}

test "each seed gives the same secret other doodles" {
  drawing = stamped([Stamp { shape: :bubble, ink: :sky, from: (1200, 1000), to: (2000, 1000) }])
  [first, second] =
    [0, 1].filter_map(seed => Secret { drawing, seed }.recipe().puzzle()) else panic("no puzzle")
  expect first.secret == second.secret and first.cloth != second.cloth
}

test "cuts by hand come back from a code, but not if that's cut short or added to" (
  title: Title,
  stamps: List<Stamp>,
  cut_count: PleatCount,
  pleat_count: PleatCount,
  seed: Seed,
  length: u16,
) {
  set_time_limit(120s)
  drawing = stamped(stamps[..min(stamps.size, 8)])
  hand_cuts = disguise.page_cuts(drawing.picture(), cut_count, length)
  secret = Secret { title, drawing, pleat_count, seed, hand_cuts }
  code = secret.code()
  expect Secret.from_code(code) == secret
  expect Secret.from_code(code[..code.size - 1 - Int(length) % code.size]) is none
  expect Secret.from_code(code + "AA") is none
}

fn wedge_cut_at(cuts: [(Int, Int)]) -> Text {
  numbers = cuts.flat_map(((crease, depth)) => [crease, depth])
  "AC" + wedge_code[2..] + in_letters([cuts.size]) + in_letters(numbers)
}

// If this changes, the links that people have already sent will break.
test "only a code with cuts by hand has the second form" {
  secret = Secret { drawing: wedge(), pleat_count: 1 }
  expect secret.code() == wedge_code
  expect Secret { ..secret, hand_cuts: cuts_at([(5, 2), (12, 4), (18, 3)]) }.code()
    == cut_wedge_code
}

test "a code is refused if its cuts break a limit, or are out of order" {
  cuts: List<(Int, Int)> = each(
    [(5, 2), (12, 4), (13, 3)],
    [(5, 2), (12, 4), (22, 3)],
    [(12, 4), (5, 2)],
    [(12, 2), (12, 2)],
    [(0, 2)],
    [(4095, 2)],
    [(12, 1)],
    [(12, 5)],
    [(5, 4), (8, 4), (12, 4), (15, 4)],
    [(3, 2), (5, 2), (7, 2), (9, 2), (11, 2), (13, 2), (15, 2)],
  )
  expect Secret.from_code(wedge_cut_at(cuts)) is none
}

test "a code of the second form needs a cut, and there's no third form" {
  expect Secret.from_code(wedge_cut_at([(12, 4)])) is not none
  expect Secret.from_code(wedge_cut_at([])) is none
  expect Secret.from_code("AD" + wedge_code[2..]) is none
  expect Secret.from_code("AD" + wedge_cut_at([(12, 4)])[2..]) is none
}
