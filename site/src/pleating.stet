// The rules of pleating. Columns are counted from 0 at the cloth's left edge, and crease n runs
// down the left side of column n.
import json { Json }

part proofs/pleating

// The cloth goes back `depth` columns and comes forward as many again, so both layers are hidden.
pub data Pleat { start: Size, depth: Size } where depth >= 1
pub Pleat is Json

pub fn Pleat.width(self) -> Int { 2 * @depth }
pub fn Pleat.end(self) -> Int { @start + @width() }
pub fn Pleat.hides(self, column: Int) -> Bool { @start <= column < @end() }

pub spec fn Pleat.contains(self, other: Pleat) -> Bool {
  @start <= other.start and other.end() <= @end()
}

pub spec fn Pleat.touches(self, other: Pleat) -> Bool {
  @end() == other.start or other.end() == @start
}

// The pleats in one curtain, from left to right.
pub type Pleating { pub readonly cloth_width: Size, pub readonly pleats: List<Pleat> }
  claim every pleat in @pleats { pleat.end() <= @cloth_width }
  // No two pleats claim the same cloth, and some cloth always shows between them.
  claim every later in 0..@pleats.size {
    every earlier in 0..later { @pleats[earlier].end() < @pleats[later].start }
  }

pub fn Pleating.flat(cloth_width: Size) -> Pleating {
  claim result.cloth_width == cloth_width and result.pleats.is_empty()

  Pleating { cloth_width, pleats: [] }
}

// Makes all of these pleats, in any order. It's none if they overlap or run off the cloth.
pub fn Pleating.of(cloth_width: Size, pleats: [Pleat]) -> Pleating? {
  claim (result is not none) == can_all_be_made(pleats, cloth_width)
  claim if result is some(made) { made.cloth_width == cloth_width and made.hides_just(pleats) }

  var pleating = Pleating.flat(cloth_width)
  for done, pleat in pleats {
    invariant pleating.cloth_width == cloth_width and pleating.hides_just(pleats[..done])

    // Two pleats that overlap both hide the later of their starts.
    prove every other in pleats[..done] {
      other.end() <= pleat.start
        or pleat.end() <= other.start
        or pleating.hides(max(other.start, pleat.start))
    }

    if not pleating.pinch(pleat) { return none }
  }

  pleating
}

pub spec fn can_all_be_made(pleats: [Pleat], cloth_width: Int) -> Bool {
  every later, pleat in pleats {
    pleat.end() <= cloth_width and every earlier in 0..later {
      pleats[earlier].end() <= pleat.start or pleat.end() <= pleats[earlier].start
    }
  }
}

pub spec fn Pleating.hides_just(self, pleats: [Pleat]) -> Bool {
  every column: Int { @hides(column) == pleats.any(pleat => pleat.hides(column)) }
}

pub fn Pleating.hides(self, column: Int) -> Bool { @pleats.any(pleat => pleat.hides(column)) }

// How many columns wide the curtain hangs.
pub fn Pleating.width(self) -> Int {
  claim never panics
  claim 0 <= result <= @cloth_width
  claim result == @shown().size

  proof pleats_fit(@pleats, @cloth_width)
  @cloth_width - @pleats.sum(pleat => pleat.width())
}

// The columns that can be seen, in order.
pub spec fn Pleating.in_view(self) -> [Int] {
  range_list(0, @cloth_width).filter(column => not @hides(column))
}

pub fn Pleating.shown(self) -> List<Int> {
  claim result == @in_view()
  claim result.size == @cloth_width - @pleats.sum(pleat => 2 * pleat.depth)

  var shown = List<Int>()
  for column in 0..@cloth_width {
    // Pleats don't overlap, so adding up their widths counts no column twice.
    invariant shown.size == column - @pleats.sum(pleat => hidden_before(pleat, column))

    if not @hides(column) { shown.push(column) }
  }

  shown
}

// How many of the columns to the left of a crease this pleat hides.
spec fn hidden_before(pleat: Pleat, crease: Int) -> Int {
  max(0, min(crease - pleat.start, 2 * pleat.depth))
}

pub fn Pleating.has_room_for(self, pleat: Pleat) -> Bool {
  claim result
    == (every column in pleat.start..pleat.end() { column < @cloth_width and not @hides(column) })

  if pleat.end() > @cloth_width { return false }

  other = @pleats.first_where(other => other.start < pleat.end() and pleat.start < other.end())
    else return true
  prove @hides(max(other.start, pleat.start))
  false
}

// Adds a pleat, unless it needs cloth that isn't there or is already taken. Pleats that touch share
// one fold, so they become one deeper pleat.
pub fn Pleating.pinch(edit self, pleat: Pleat) -> ignorable Bool {
  claim result == (old self).has_room_for(pleat)
  claim result or identical(self, old self)
  claim @cloth_width == old @cloth_width
  claim if result { @width() == old @width() - 2 * pleat.depth }
  claim if result {
    every column: Int {
      @hides(column) == ((old self).hides(column) or pleat.hides(column))
    }
  }

  // The other pleats stay as they were, apart from any that it joins.
  claim every other in old @pleats { other.touches(pleat) or @pleats.has(other) }
  claim if result and every other in old @pleats { not other.touches(pleat) } {
    is_permutation(@pleats, old @pleats + [pleat])
  }

  claim if result {
    any joined in @pleats {
      joined.contains(pleat) and every other in old @pleats {
        if other.touches(pleat) { joined.contains(other) }
      }
    }
  }

  if not @has_room_for(pleat) { return false }
  var joined = pleat
  if @pleats.first_where(other => other.end() == pleat.start) is some(left) {
    joined = Pleat { start: left.start, depth: left.depth + joined.depth }
    @let_out(left)
  }

  if @pleats.first_where(other => other.start == pleat.end()) is some(right) {
    joined = Pleat { start: joined.start, depth: joined.depth + right.depth }
    @let_out(right)
  }

  prove joined.contains(pleat) and every other in old @pleats {
    if other.touches(pleat) { joined.contains(other) }
  }

  @insert(joined)

  // This is the one pleat that holds the new one and its neighbors.
  prove @pleats.has(joined)
  true
}

fn Pleating.insert(edit self, pleat: Pleat) {
  proved require pleat.end() <= @cloth_width
  proved require every other in @pleats { other.end() < pleat.start or pleat.end() < other.start }
  claim @cloth_width == old @cloth_width and @width() == old @width() - pleat.width()
  claim is_permutation(@pleats, old @pleats + [pleat])
  claim every other: Pleat {
    @pleats.has(other) == ((old @pleats).has(other) or other == pleat)
  }

  at = @pleats.find_where(other => other.start > pleat.start) else @pleats.size
  @pleats.insert(at, pleat)
}

// Takes a pleat out, if it's there, and leaves the others alone.
pub fn Pleating.let_out(edit self, pleat: Pleat) {
  claim @cloth_width == old @cloth_width
  claim every other: Pleat {
    @pleats.has(other) == ((old @pleats).has(other) and other != pleat)
  }

  claim @pleats.size == old @pleats.size - (if (old @pleats).has(pleat) { 1 } else { 0 })
  claim @width() == old @width() + (if (old @pleats).has(pleat) { 2 * pleat.depth } else { 0 })

  if @pleats.find(pleat) is some(at) { _ = @pleats.remove(at) }
}
