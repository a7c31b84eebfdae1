// Finds the lines that meet across a fold. This only guides the player, and doesn't decide a win.
import ./cloth { Column, LineEnd }
import ./pleating { Pleat }

// Two ends that are closer than this overlap, and so they look like one line.
const tolerance = 12

// An end's height is within the cloth's reach of 0, either way. Each ink gets twice that span, so
// that ends of different inks never rank within `tolerance` of each other.
const ranks_per_ink = 2 * (2 * cloth.reach)

pub data Seam { met: List<LineEnd>, loose_left: List<LineEnd>, loose_right: List<LineEnd> }

// The seam that a pleat makes between the columns on either side of it.
pub fn Seam.across(pleat: Pleat, cloth: [Column]) -> Seam {
  left = cloth.get(pleat.start - 1)?.right_ends else []
  right = cloth.get(pleat.end())?.left_ends else []
  Seam.between(left, right)
}

// Going down each ink from the top pairs as many ends as can be paired. A scribble can have
// thousands, so no end is looked at again once it has been passed.
fn Seam.between(left: [LineEnd], right: [LineEnd]) -> Seam {
  var seam = Seam { met: [], loose_left: [], loose_right: [] }, next = 0
  others = right.sorted_by(rank)
  for end in left.sorted_by(rank) {
    while next < others.size and rank(others[next]) < rank(end) - tolerance {
      seam.loose_right.push(others[next])
      next += 1
    }

    if next < others.size and are_one_line(end, others[next]) {
      seam.met.push(end)
      next += 1
    } else {
      seam.loose_left.push(end)
    }
  }

  seam.loose_right.extend(others[next..])
  seam
}

// Orders ends by their ink, and then by their height. One number is quicker to compare than a pair.
fn rank(end: LineEnd) -> Int { Int(end.ink) * ranks_per_ink + end.y }

fn are_one_line(a: LineEnd, b: LineEnd) -> Bool {
  a.ink == b.ink and (a.y - b.y).abs() <= tolerance
}

// How many lines arrive on the busier side.
pub fn Seam.line_count(self) -> Int { @met.size + max(@loose_left.size, @loose_right.size) }

pub fn Seam.is_whole(self) -> Bool { 0 < @met.size == @line_count() }

pub fn Seam.summary(self) -> Text {
  match (@met.size, @line_count()) {
    (_, 0) => "no lines cross"
    (1, 1) => "its line meets"
    (met, count) if met == count => "all {count} lines meet"
    (met, count) => "{met} of {count.with_noun("line", "lines")} met"
  }
}
