// A drawing while it's being worked on. Each drag, or change to its cuts, is one step to undo.
import extra/undo
import ./cover { cover, is_cover_of }
import ./cuts {
  Change, Cut, Limit, are_apart, are_within_limits, broken_limit, changed, still_crossed, suit,
  suit_with_more_marks,
}
import ./disguise { PleatCount }
import ./drawing { Drawing }
import ./flip { flipped, flipped_cuts, is_flip_of }
import ./gesture { Gesture, Tool }
import ./recipe { Recipe }
import ./vector { Vector }

const most_steps = 200

// A drawing, and the cuts that were made in it by hand.
pub type Pattern { pub readonly drawing: Drawing, pub readonly hand_cuts: List<Cut> = [] }
  claim suit(@hand_cuts, @drawing)

// What one step leaves, and so what Undo goes back to. If the step was a Clear, `cleared` is what
// that took.
data Version { pattern: Pattern, cleared: Pattern? = none }

// What decides the page's own cuts, apart from the drawing.
pub data Settings { pleat_count: PleatCount, seed: Int }

// `is_out_of_ink` says that the latest mark, or the latest cover, stopped for want of ink.
pub type Sketch {
  version: Version,
  history: undo.History<Version>,
  gesture: Gesture? = none,
  pub readonly is_out_of_ink: Bool = false,
}

pub fn Sketch.new(take drawing: Drawing, take hand_cuts: List<Cut> = []) -> Sketch {
  proved require suit(hand_cuts, drawing)

  Sketch {
    version: Version { pattern: Pattern { drawing, hand_cuts } },
    history: undo.History<Version>.new(max_steps: most_steps),
  }
}

pub fn Sketch.pattern(self) -> read Pattern { @version.pattern }
pub fn Sketch.drawing(self) -> read Drawing { @version.pattern.drawing }
pub fn Sketch.hand_cuts(self) -> [Cut] { @version.pattern.hand_cuts }

// What Clear took, for as long as nothing has been drawn since.
pub fn Sketch.cleared(self) -> read Pattern? { @version.cleared }

// The cuts that the easel shows, whoever made them. A mark in hand doesn't move them yet.
fn Sketch.cuts(self, settings: Settings) -> List<Cut> {
  claim suit(result, @drawing())
  claim if not @hand_cuts().is_empty() { result == @hand_cuts() }

  // They're the ones that the link's puzzle has.
  claim result
    == Recipe {
      title: "",
      picture: @drawing().picture(),
      pleat_count: settings.pleat_count,
      seed: settings.seed,
      hand_cuts: @hand_cuts(),
    }.cuts()

  if not @hand_cuts().is_empty() { return @hand_cuts().list() }
  disguise.page_cuts(@drawing().picture(), settings.pleat_count, settings.seed)
}

// The drawing, with the drag that's under way.
pub fn Sketch.shown(self) -> Drawing { @gesture?.result else @drawing() }

pub fn Sketch.is_dragging(self) -> Bool { @gesture is not none }

pub fn Sketch.begin(edit self, tool: Tool, at: Vector) {
  @gesture = Gesture(tool, @drawing())
  @move_to(at)
}

pub fn Sketch.move_to(edit self, at: Vector) {
  if edit @gesture is some(gesture) {
    gesture.move_to(at, @version.pattern.drawing)
    @is_out_of_ink = gesture.has_run_dry
  }
}

// A cut stays just as it is, unless it has no line left.
pub fn Sketch.finish(edit self) {
  claim @drawing() == (old self).shown() and not @is_dragging()
  claim @hand_cuts() == still_crossed((old self).hand_cuts(), @drawing())
  claim if not (old self).is_dragging() { identical(self, old self) }

  drawing = @gesture.take()?.result else @drawing()
  pattern = Pattern { drawing, hand_cuts: still_crossed(@hand_cuts(), drawing) }
  if pattern != @pattern() { @add_step(pattern) }
}

// Every other change begins by finishing the mark that's in hand, so its claims start from here.
fn Sketch.finished(self) -> Sketch {
  var sketch = copy self
  sketch.finish()
  sketch
}

pub fn Sketch.cancel(edit self) { @gesture = none }

// Changes the cuts that were made by hand, or else starts from those that were showing when the
// change was asked for. If that would break a limit, it returns the limit.
pub fn Sketch.recut(edit self, change: Change, settings: Settings) -> Limit? {
  spec start = (old self).finished()
  spec was = if start.hand_cuts().is_empty() {
    (old self).cuts(settings)
  } else {
    start.hand_cuts()
  }

  spec wanted = changed(was, change)
  claim (result is none) == are_within_limits(wanted, @drawing().picture())
  claim @drawing() == start.drawing()
  claim if result is none and wanted != was {
    @hand_cuts() == wanted
  } else {
    identical(self, start)
  }

  showing = @cuts(settings)
  @finish()
  before = if @hand_cuts().is_empty() { showing } else { @hand_cuts() }
  hand_cuts = changed(before, change)
  if broken_limit(hand_cuts, @drawing().picture()) is some(limit) { return limit }
  if hand_cuts != before { @add_step(Pattern { drawing: @drawing(), hand_cuts }) }
  none
}

pub fn Sketch.let_page_cut(edit self) {
  spec start = (old self).finished()
  claim @drawing() == start.drawing() and @hand_cuts().is_empty()

  @finish()
  if not @hand_cuts().is_empty() { @add_step(Pattern { drawing: @drawing() }) }
}

// Why no cover could be added.
pub table Lack | reason: Str {
  room         | "There's no room for any cover."
  ink          | "There's no ink for any cover."
}

// The page's cuts become cuts by hand. If no cover can be added, it returns what's lacking, and
// changes neither the drawing nor its cuts.
pub fn Sketch.add_cover(edit self, seed: Int, settings: Settings) -> Lack? {
  spec start = (old self).finished()
  spec showing = start.cuts(settings)
  claim is_cover_of(@drawing(), start.drawing())
  claim (result is none) == (@drawing() != start.drawing())
  claim @hand_cuts() == if result is none { showing } else { start.hand_cuts() }

  // A cut that moved onto the cover would leave the secret whole on the flat curtain.
  claim if not showing.is_empty() { @cuts(settings) == showing }

  @finish()
  covered = cover(@drawing(), seed)
  @is_out_of_ink = covered.is_out_of_ink
  if covered.drawing == @drawing() {
    return if covered.is_out_of_ink { :ink } else { :room }
  }

  cuts = @cuts(settings)
  hand_cuts = still_crossed(cuts, covered.drawing)

  // More ink leaves every cut its line.
  proof suit_with_more_marks(cuts, @drawing(), covered.drawing)
  prove hand_cuts == cuts
  @add_step(Pattern { drawing: covered.drawing, hand_cuts })
  none
}

// Returns false, and changes nothing, if the flipped drawing would need too much ink.
pub fn Sketch.flip(edit self) -> Bool {
  spec start = (old self).finished()
  spec wanted = flipped_cuts(start.hand_cuts())
  claim result == (start.drawing().marks.is_empty() or flipped(start.drawing(), wanted) is not none)
  claim if result {
    is_flip_of(@drawing().marks, start.drawing().marks)
      and @hand_cuts() == still_crossed(wanted, @drawing())
  } else {
    identical(self, start)
  }

  @finish()
  if @drawing().marks.is_empty() { return true }
  cuts = flipped_cuts(@hand_cuts())
  drawing = flipped(@drawing(), cuts) else return false
  hand_cuts = still_crossed(cuts, drawing)

  // The turned cuts keep to the limits, and so do those of them that still have a line.
  prove are_apart(cuts) and cuts.all(cut => 2 <= cut.depth <= 4)
  prove are_apart(hand_cuts) and hand_cuts.all(cut => 2 <= cut.depth <= 4)
  prove hand_cuts.sum(cut => cut.depth) <= cuts.sum(cut => cut.depth)

  // It's a step even if the drawing is the same both ways, or Undo would take the step before it.
  @add_step(Pattern { drawing, hand_cuts })
  true
}

pub fn Sketch.clear(edit self) {
  @settle()
  if @drawing().marks.is_empty() { return }
  @add_step(Pattern { drawing: Drawing.blank() }, cleared: @pattern())
}

// Every change comes through here, and is one step to undo.
fn Sketch.add_step(edit self, take pattern: Pattern, take cleared: Pattern? = none) {
  // A mark that was still in hand would be lost, so every change has to finish that first.
  proved require not @is_dragging()

  @history.record(replace(edit @version, Version { pattern, cleared }))
}

pub fn Sketch.can_undo(self) -> Bool { @history.can_undo() }
pub fn Sketch.can_redo(self) -> Bool { @history.can_redo() }

// A mark that's in hand is the latest step, so it alone is taken back.
pub fn Sketch.undo(edit self) {
  @settle()
  @history.undo(edit @version)
}

pub fn Sketch.redo(edit self) {
  @settle()
  @history.redo(edit @version)
}

// Clear, Undo and Redo begin with this. They may give ink back, so it no longer counts as run out.
fn Sketch.settle(edit self) {
  @finish()
  @is_out_of_ink = false
}
