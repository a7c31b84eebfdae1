// Where a picture is cut to let a hidden strip in, and the limits that every cut keeps to, whether
// the page makes it or it's made by hand.
import ./cloth { Column, Stroke, rail_width }
import ./drawing { Drawing }
import ./tracing { lines_in }

pub const most_cuts = 6

// Two cuts are at least this many columns apart.
pub const least_spacing = 2

// A shallower pleat has no room for doodles.
pub const least_depth = 2
pub const most_depth = 4

// With more cloth than this, the columns would be too thin to pinch on a small screen.
pub const most_total_depth = 15

// The crease is one of the picture's, and not of the cloth that's spread from it.
pub data Cut { crease: Int, depth: Int }

// Links carry cuts, so these numbers can never be tightened. The cuts go from left to right.
pub spec fn are_within_limits(cuts: [Cut], picture: [Stroke]) -> Bool {
  1 <= cuts.size <= 6
    and cuts.all(cut => 1 <= cut.crease < 24 and is_crossed(picture, cut.crease))
    and are_apart(cuts)
    and cuts.all(cut => 2 <= cut.depth <= 4)
    and cuts.sum(cut => cut.depth) <= 15
}

// A drawing may also have no cuts by hand, and then the page cuts it.
pub spec fn suit(hand_cuts: [Cut], drawing: Drawing) -> Bool {
  hand_cuts.is_empty() or are_within_limits(hand_cuts, drawing.picture())
}

pub proof fn suit_with_more_marks(hand_cuts: [Cut], drawing: Drawing, fuller: Drawing) {
  require suit(hand_cuts, drawing) and drawing.marks.is_prefix_of(fuller.marks)
  claim suit(hand_cuts, fuller)

  prove fuller.marks == drawing.marks + fuller.marks[drawing.marks.size..]
}

pub spec fn are_apart(cuts: [Cut]) -> Bool {
  every later in 0..cuts.size {
    every earlier in 0..later { cuts[earlier].crease + 2 <= cuts[later].crease }
  }
}

pub spec fn is_crossed(picture: [Stroke], crease: Int) -> Bool {
  any line in lines_in(picture, 0) { line.crosses(crease) }
}

// The picture's columns, whose ends show which creases its lines cross.
pub fn columns_of(picture: [Stroke]) -> List<Column> {
  claim result == cloth.cut_into_columns(picture, rail_width)
  claim every crease in 1..rail_width {
    result[crease].left_ends.is_empty() != is_crossed(picture, crease)
  } by {
    tracing.ends_where_crossed(lines_in(picture, 0), crease)
  }

  cloth.cut_into_columns(picture, rail_width)
}

fn crossed_creases(picture: [Stroke]) -> List<Int> {
  claim never panics
  claim terminates
  claim every crease: Int {
    result.has(crease) == (1 <= crease < rail_width and is_crossed(picture, crease))
  }

  columns = columns_of(picture)
  var crossed = List<Int>()
  for crease in 1..rail_width {
    if not columns[crease].left_ends.is_empty() { crossed.push(crease) }
  }

  crossed
}

pub table Limit | reason: Str {
  too_few       | "A curtain needs at least one cut."
  too_many      | "A curtain can't have more than six cuts."
  no_line       | "A cut has to be at a crease that a line crosses."
  too_close     | "Two cuts can't be at neighboring creases."
  too_shallow   | "A cut has to be at least 2 deep."
  too_deep      | "A cut can't be more than 4 deep."
  too_much      | "The cuts can't be more than 15 deep in all."
}

pub fn broken_limit(cuts: [Cut], picture: [Stroke]) -> Limit? {
  claim never panics
  claim terminates
  claim (result is none) == are_within_limits(cuts, picture)

  // The reason that's given is a true one.
  claim match result {
    some(:too_few) => cuts.is_empty()
    some(:too_many) => cuts.size > 6
    some(:no_line) =>
      cuts.any(cut => not (1 <= cut.crease < 24 and is_crossed(picture, cut.crease)))
    some(:too_close) => not are_apart(cuts)
    some(:too_shallow) => cuts.any(cut => cut.depth < 2)
    some(:too_deep) => cuts.any(cut => cut.depth > 4)
    some(:too_much) => cuts.sum(cut => cut.depth) > 15
    none => true
  }

  if cuts.is_empty() { return :too_few }
  if cuts.size > most_cuts { return :too_many }
  crossed = crossed_creases(picture)
  if not cuts.all(cut => crossed.has(cut.crease)) { return :no_line }
  if any i in 1..cuts.size { cuts[i].crease < cuts[i - 1].crease + least_spacing } {
    return :too_close
  }

  if cuts.any(cut => cut.depth < least_depth) { return :too_shallow }
  if cuts.any(cut => cut.depth > most_depth) { return :too_deep }
  if cuts.sum(cut => cut.depth) > most_total_depth { return :too_much }
  none
}

pub type Change = add(crease: Int) | remove(crease: Int) | set_depth(crease: Int, depth: Int)

// What a change would leave, whether or not that's within the limits.
pub fn changed(cuts: [Cut], change: Change) -> List<Cut> {
  claim match change {
    :add(crease) => is_permutation(result, cuts + [Cut { crease, depth: 2 }])
    :remove(crease) => result == cuts.filter(cut => cut.crease != crease)
    :set_depth(crease, depth) => result.size == cuts.size and every i, cut in cuts {
      result[i] == if cut.crease == crease { Cut { crease, depth } } else { cut }
    }
  }

  match change {
    :add(crease) => (cuts + [Cut { crease, depth: least_depth }]).sorted_by(cut => cut.crease)
    :remove(crease) => cuts.filter(cut => cut.crease != crease)
    :set_depth(crease, depth) =>
      cuts.map(cut => if cut.crease == crease { Cut { crease, depth } } else { cut })
  }
}

// The cuts that a drawing still has a line for.
pub fn still_crossed(cuts: [Cut], drawing: Drawing) -> List<Cut> {
  claim result
    == cuts.filter(cut => 1 <= cut.crease < 24 and is_crossed(drawing.picture(), cut.crease))

  if cuts.is_empty() { return [] }
  crossed = crossed_creases(drawing.picture())
  cuts.filter(cut => crossed.has(cut.crease))
}
