// Reads the pictures that come with the page. They're written much like SVG paths, in tens of
// threads, so a picture is 240 across and 200 down.
//
//     navy                  Take this ink.
//     M x y                 Begin a line.
//     L x y                 Go straight on.
//     Q lean end            Curve on, toward one point.
//     C pull push end       Curve on, toward two.
//     Z                     Go back to the line's beginning.
//     O x y radius          A circle.
//     bubble x y radius
//     weed root tip
//     fish middle nose
//     star middle arm
import math { tau }
import ./cloth { Ink, Stroke }
import ./curves
import ./motifs
import ./vector { Vector }

const threads_per_unit = 10.0

type Reader {
  words: List<Text>,
  ink: Ink = :navy,
  line: List<Vector> = [],
  strokes: List<Stroke> = [],
}

// Only the page's own pictures are read, so a mistake in one is a bug, and panics.
pub fn read_outline(text: Str) -> List<Stroke> {
  var reader = Reader { words: text.words().list().reversed().map(word => Text(word)) }
  while reader.words.pop() is some(word) {
    if word is "L" | "Q" | "C" | "Z" { reader.extend_line(word) } else { reader.begin(word) }
  }

  reader.end_line()
  reader.strokes
}

fn Reader.extend_line(edit self, word: Str) {
  here = @line.last() else panic("{word} needs an M before it")
  @line += match word {
    "L" => [@point()]
    "Q" => curves.bow(here, @point(), @point())
    "C" => curves.bezier(here, @point(), @point(), @point())
    else => [@line[0]]
  }
}

fn Reader.begin(edit self, word: Str) {
  @end_line()
  match word {
    "M" => @line = [@point()]
    "O" => @line = curves.arc(@point(), @number(), 0.0, tau)
    "bubble" => @strokes += motifs.bubble(@ink, @point(), @number())
    "weed" => @strokes += motifs.seaweed(@ink, @point(), @point())
    "fish" | "star" => {
      middle = @point()
      reach = @point() - middle
      @strokes += if word == "fish" {
        motifs.fish(@ink, middle, reach)
      } else {
        motifs.starfish(@ink, middle, reach)
      }
    }
    else => @ink = Ink.from_name(word) else panic("{word} isn't an ink or a shape")
  }
}

fn Reader.end_line(edit self) {
  if not @line.is_empty() { @strokes.push(Stroke.through(@ink, @line)) }
  @line = []
}

fn Reader.number(edit self) -> F64 {
  (@words.pop()?.to_float() else panic("a number is missing")) * threads_per_unit
}

fn Reader.point(edit self) -> Vector { Vector { x: @number(), y: @number() } }
