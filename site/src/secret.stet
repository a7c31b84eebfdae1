// Someone's own secret, and the code that carries it in a link or keeps it in the browser. A code
// is a row of numbers below 4096, each written as two letters.
import ./cloth { Ink, Point }
import ./disguise { PleatCount }
import ./drawing { Drawing, Mark, Shape, is_on_cloth }
import ./levels { Recipe }

const letters = "ABCDEFGHIJKLMNOPQRSTUVWXYZabcdefghijklmnopqrstuvwxyz0123456789-_"
const version = 1

pub const seed_count = 4096
pub const most_title_bytes = 160

pub type Seed = Int where 0 <= it < seed_count
pub type Title = Text where it.size <= most_title_bytes

pub data Secret {
  title: Title = "",
  drawing: Drawing = Drawing.blank(),
  pleat_count: PleatCount = 4,
  seed: Seed = 0,
}

pub fn Secret.recipe(self) -> Recipe {
  claim never panics

  // These three decide the puzzle, so a link must always give the same ones.
  claim result.picture == @drawing.picture()
  claim result.pleat_count == @pleat_count and result.seed == @seed

  title: Text = if @title.is_blank() { "You found it" } else { @title.trim() }
  Recipe { title, picture: @drawing.picture(), pleat_count: @pleat_count, seed: @seed }
}

// Each list is preceded by its size, so a link that's been cut short is noticed.
pub fn Secret.code(self) -> Text {
  var code = ""
  put(edit code, [version, @pleat_count, @seed, @title.size])
  put(edit code, @title.bytes.map(byte => Int(byte)))
  put_size(edit code, @drawing.marks.size)
  for mark in @drawing.marks {
    put(edit code, [Int(mark.shape), Int(mark.ink)])
    put_size(edit code, mark.points.size)
    for point in mark.points { put(edit code, [point.x, point.y]) }
  }

  code
}

fn put(edit code: Text, numbers: [Int]) {
  for number in numbers {
    for digit in [number / 64, number % 64] { code.add(letters[digit..digit + 1]) }
  }
}

// A drawing can have more marks or points than one number holds.
fn put_size(edit code: Text, size: Int) { put(edit code, [size / 4096, size % 4096]) }

// Anyone can write a link, so this refuses a drawing that's off the cloth or needs too much ink.
pub fn Secret.from_code(code: Str) -> Secret? {
  claim never panics
  claim terminates

  var reader = Reader { rest: code.bytes }
  if reader.number() != version { return none }
  pleat_count = try PleatCount.of(try reader.number())
  seed = try Seed.of(try reader.number())
  title = try reader.title()
  var drawing = Drawing.blank()
  for _ in 0..try reader.size() {
    if not drawing.add(try reader.mark()) { return none }
  }

  if reader.rest.is_empty() { Secret { title, drawing, pleat_count, seed } } else { none }
}

type Reader { rest: [u8] }

fn Reader.number(edit self) -> Int? {
  [high, low, ..] = @rest else return none
  number = (try letters.bytes.find(high)) * 64 + (try letters.bytes.find(low))
  @rest = @rest[2..]
  number
}

fn Reader.size(edit self) -> Int? { (try @number()) * 4096 + (try @number()) }

fn Reader.title(edit self) -> Title? {
  var bytes = List<u8>()
  for _ in 0..try @number() { bytes.push(try u8.of(try @number())) }
  Title.of(try bytes.utf8())
}

fn Reader.mark(edit self) -> Mark? {
  shape = try Shape.all.get(try @number())
  ink = try Ink.all.get(try @number())
  var points = List<Point>()
  for _ in 0..try @size() { points.push(Point { x: try @number(), y: try @number() }) }
  if points.is_empty() or not points.all(point => is_on_cloth(point)) { return none }
  Mark { shape, ink, points }
}
