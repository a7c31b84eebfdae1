// Someone's own secret, and the code that carries it in a link or keeps it in the browser. A code
// is a row of numbers below 4096, each written as two letters.
import ./cloth { Ink, Point }
import ./cuts { Cut, broken_limit, suit }
import ./disguise { PleatCount }
import ./drawing { Drawing, Mark, Shape, is_on_cloth }
import ./recipe { Recipe }

const letters = "ABCDEFGHIJKLMNOPQRSTUVWXYZabcdefghijklmnopqrstuvwxyz0123456789-_"

// A code begins with its form. The second is the first with a list of cuts at its end.
const page_cut_form = 1
const hand_cut_form = 2

pub const seed_count = 4096
pub const most_title_bytes = 160

pub type Seed = Int where 0 <= it < seed_count
pub type Title = Text where it.size <= most_title_bytes

// With no `hand_cuts`, the page cuts. With some, `pleat_count` waits for when it cuts again.
pub data Secret {
  title: Title = "",
  drawing: Drawing = Drawing.blank(),
  pleat_count: PleatCount = 4,
  seed: Seed = 0,
  hand_cuts: List<Cut> = [],
}

pub fn Secret.recipe(self) -> Recipe {
  claim never panics

  // These four decide the puzzle, so a link must always give the same ones.
  claim result.picture == @drawing.picture()
  claim result.pleat_count == @pleat_count and result.seed == @seed
  claim result.hand_cuts == @hand_cuts

  title: Text = if @title.is_blank() { "You found it" } else { @title.trim() }
  Recipe {
    title,
    picture: @drawing.picture(),
    pleat_count: @pleat_count,
    seed: @seed,
    hand_cuts: @hand_cuts,
  }
}

// Each list is preceded by its size, so a link that's been cut short is noticed.
pub fn Secret.code(self) -> Text {
  var code = ""
  form = if @hand_cuts.is_empty() { page_cut_form } else { hand_cut_form }
  put(edit code, [form, @pleat_count, @seed, @title.size])
  put(edit code, @title.bytes.map(byte => Int(byte)))
  put_size(edit code, @drawing.marks.size)
  for mark in @drawing.marks {
    put(edit code, [Int(mark.shape), Int(mark.ink)])
    put_size(edit code, mark.points.size)
    for point in mark.points { put(edit code, [point.x, point.y]) }
  }

  if form == hand_cut_form {
    put(edit code, [@hand_cuts.size])
    for cut in @hand_cuts { put(edit code, [cut.crease, cut.depth]) }
  }

  code
}

fn put(edit code: Text, numbers: [Int]) {
  for number in numbers {
    for digit in [number / 64, number % 64] { code.add(letters[digit..digit + 1]) }
  }
}

// A drawing can have more marks or points than one number holds.
fn put_size(edit code: Text, size: Int) { put(edit code, [size / 4096, size % 4096]) }

// Anyone can write a link, so this refuses a drawing that's off the cloth or needs too much ink,
// and cuts that break a limit.
pub fn Secret.from_code(code: Str) -> Secret? {
  claim never panics
  claim terminates
  claim if result is some(secret) { suit(secret.hand_cuts, secret.drawing) }

  var reader = Reader { rest: code.bytes }
  form = try reader.number()
  if form != page_cut_form and form != hand_cut_form { return none }
  pleat_count = try PleatCount.of(try reader.number())
  seed = try Seed.of(try reader.number())
  title = try reader.title()
  var drawing = Drawing.blank()
  for _ in 0..try reader.size() {
    if not drawing.add(try reader.mark()) { return none }
  }

  hand_cuts: List<Cut> = if form == hand_cut_form { try reader.cuts() } else { [] }
  if form == hand_cut_form and broken_limit(hand_cuts, drawing.picture()) is not none {
    return none
  }

  if reader.rest.is_empty() {
    Secret { title, drawing, pleat_count, seed, hand_cuts }
  } else {
    none
  }
}

type Reader { rest: [u8] }

fn Reader.number(edit self) -> Int? {
  [high, low, ..] = @rest else return none
  number = (try letters.bytes.find(high)) * 64 + (try letters.bytes.find(low))
  @rest = @rest[2..]
  number
}

fn Reader.size(edit self) -> Int? { (try @number()) * 4096 + (try @number()) }

fn Reader.title(edit self) -> Title? {
  var bytes = List<u8>()
  for _ in 0..try @number() { bytes.push(try u8.of(try @number())) }
  Title.of(try bytes.utf8())
}

fn Reader.mark(edit self) -> Mark? {
  shape = try Shape.all.get(try @number())
  ink = try Ink.all.get(try @number())
  var points = List<Point>()
  for _ in 0..try @size() { points.push(Point { x: try @number(), y: try @number() }) }
  if points.is_empty() or not points.all(point => is_on_cloth(point)) { return none }
  Mark { shape, ink, points }
}

fn Reader.cuts(edit self) -> List<Cut>? {
  var cuts = List<Cut>()
  for _ in 0..try @number() {
    cuts.push(Cut { crease: try @number(), depth: try @number() })
  }

  cuts
}
