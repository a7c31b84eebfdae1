// A link that has been sent must always give the same puzzle. The answers here were recorded from
// the version that first promised that. If one changes, mend the code, and never the answer.
import codec
import random { Rng }
import sha256
import test_tabs
import ./hands { drag, open_still, status, width }
import ./secret { Secret }

data Sent { code: Str, title: Str, cloth_width: Int, strips: List<(Int, Int)> }

// Each strip is given by its first and last columns.
const sent: List<Sent> = [
  Sent {
    code: "ABADAHAFBTBsBpBkBlAAABAAAAAAACBkEsj8Xc",
    title: "Slide!",
    cloth_width: 46,
    strips: [(6, 11), (18, 25), (32, 39)],
  },
  Sent {
    code: "ABAFBkAAAAADABABAAACSwPofQPoADADAAACOEOEUUOEACAAAAACEsdsGQH0",
    title: "You found it!",
    cloth_width: 52,
    strips: [(5, 8), (13, 16), (20, 23), (27, 34), (39, 46)],
  },
]

test "a link that was sent is solved on the page by the same pleats" with test_tabs {
  set_time_limit(120s)
  link = each(sent)
  tab = open_still("/#secret={link.code}")
  expect width(tab) == link.cloth_width
  for (first, last) in reverse link.strips { drag(tab, first, last + 1) }
  expect status(tab) == link.title
}

// This writes codes by itself, so that a change to both the page's writer and its reader is caught.
fn code_of(numbers: [Int]) -> Text {
  letters = "ABCDEFGHIJKLMNOPQRSTUVWXYZabcdefghijklmnopqrstuvwxyz0123456789-_"
  numbers.flat_map(number => [number / 64, number % 64]).map(at => letters[at..at + 1]).join("")
}

// A mark anywhere on the cloth, from a click to one that goes right across.
fn any_mark(shape: Int, edit rng: Rng) -> List<Int> {
  (count, reach) = (1 + rng.below(6), [20, 60, 200, 700, 2400][rng.below(5)])
  var numbers: List<Int> = [shape, rng.below(5), 0, count], x = rng.below(2400), y = rng.below(2000)
  for _ in 0..count {
    x = (x + rng.below(2 * reach + 1) - reach).clamp(10, 2390)
    y = (y + rng.below(2 * reach + 1) - reach).clamp(10, 1990)
    numbers += [x, y]
  }

  numbers
}

fn any_code(shapes: [Int], edit rng: Rng) -> Text {
  count = 1 + rng.below(8)
  var numbers: List<Int> = [1, 1 + rng.below(6), rng.below(4096), 0, 0, count]
  for _ in 0..count {
    numbers += any_mark(shapes[rng.below(shapes.size)], edit rng)
  }

  code_of(numbers)
}

// All that a link has to keep, which leaves out its doodles.
data Meaning { picture: Text = "", strips: Text = "" }

fn Meaning.add(edit self, code: Str) {
  recipe = Secret.from_code(code)?.recipe() else panic("{code} no longer opens")
  for stroke in recipe.picture {
    @picture.add("{stroke.ink.color} {stroke.is_loop()}")
    for point in stroke.points { @picture.add(" {point.x},{point.y}") }
    @picture.add("\n")
  }

  if recipe.puzzle() is some(puzzle) {
    @strips.add("{puzzle.rail_width()} of {puzzle.cloth.size}")
    for pleat in puzzle.solution.pleats { @strips.add(" {pleat.start}-{pleat.end()}") }
  }

  @strips.add("\n")
}

fn digest(text: Str) -> Text { codec.hex(sha256.sha256(text)[..6]) }

table Tools | shapes: List<Int> | picture: Str   | strips: Str {
  pen       | [0]               | "48f6c246e508" | "75ba4e7f5821"
  bubble    | [1]               | "ed400bdc4697" | "9bdd1975ec59"
  seaweed   | [2]               | "063dabda2024" | "c757a6609b06"
  fish      | [3]               | "83e43dc86da3" | "4859a52a04e4"
  mixed     | [0, 1, 2, 3]      | "5b716c94c0a4" | "f63c35e4ef0f"
}

fn digests(tools: Tools) -> (Text, Text) {
  var rng = random.new(Int(tools)), meaning = Meaning {}
  for _ in 0..200 { meaning.add(any_code(tools.shapes, edit rng)) }
  (digest(meaning.picture), digest(meaning.strips))
}

test "a thousand links give the pictures and the strips that they always have" {
  set_time_limit(120s)
  tools = each(Tools.all)
  (picture, strips) = digests(tools)
  expect picture == tools.picture
  expect strips == tools.strips
}

// Lines and stamps take most of the ink, and dots take the rest. One more dot would be refused.
test "a link that takes all of the ink still opens" {
  marks: List<Int> = [
    0, 4, 0, 3, 10, 10, 2390, 900, 10, 1990,
    1, 1, 0, 2, 1200, 1000, 2100, 1000,
    2, 0, 0, 2, 300, 1990, 900, 10,
    3, 2, 0, 2, 1200, 1000, 1900, 700,
  ]
  dots = 1499
  code = code_of([1, 6, 0, 0, 0, 4 * 7 + dots])
    + code_of(marks).repeat(7)
    + code_of([0, 0, 0, 1, 50, 50]).repeat(dots)
  expect Secret.from_code(code)?.recipe().puzzle()?.cloth.size == 54
}

// Links that were cut by hand came later, and their answers were recorded when they did.
const sent_with_cuts: List<Sent> = [
  Sent {
    code: "ACABAAAAAAACAAAEAAACD6EshmRMAAAEAAACD6cITiUUADAFACAMAEASAD",
    title: "You found it!",
    cloth_width: 42,
    strips: [(5, 8), (16, 23), (30, 35)],
  },
  Sent {
    code: "ACAE__ACBIBpAAABAAAAAAACAKEslWXcAGABACADAEAMACAOADAVACAXAC",
    title: "Hi!",
    cloth_width: 54,
    strips: [(1, 4), (7, 14), (24, 27), (30, 35), (43, 46), (49, 52)],
  },
]

test "a link that was cut by hand is solved on the page by the same pleats" with test_tabs {
  set_time_limit(120s)
  link = each(sent_with_cuts)
  tab = open_still("/#secret={link.code}")
  expect width(tab) == link.cloth_width
  for (first, last) in reverse link.strips { drag(tab, first, last + 1) }
  expect status(tab) == link.title
}

// Each link has a line right across, so that its cuts are refused only for their own sake.
test "a link that was cut by hand hides the strips that its cuts say" (seed: u16) {
  set_time_limit(120s)
  var rng = random.new(seed), cuts = List<Int>(), strips = List<(Int, Int)>(), hidden = 0
  var crease = 1 + rng.below(23)
  while crease <= 23 and strips.size < 6 and hidden <= 26 {
    depth = min(2 + rng.below(3), 15 - hidden / 2)
    cuts += [crease, depth]
    strips.push((crease + hidden, depth))
    hidden += 2 * depth
    crease += 2 + rng.below(3)
  }

  drawn = code_of([1 + rng.below(6), rng.below(4096), 0, 0, 2, 0, 4, 0, 2, 10, 300, 2390, 1500])
    + code_of(any_mark(rng.below(4), edit rng))
  recipe = Secret.from_code("AC" + drawn + code_of([strips.size]) + code_of(cuts))?.recipe()
  puzzle = recipe?.puzzle() else panic("it no longer opens")
  expect puzzle.cloth.size == 24 + hidden
  expect puzzle.solution.pleats.map(pleat => (Int(pleat.start), Int(pleat.depth))) == strips
  expect recipe?.picture == Secret.from_code("AB" + drawn)?.recipe().picture
}
