// A drawing while it's being worked on. Each drag is one step to undo.
import extra/undo
import ./cloth { Ink, Point }
import ./curves
import ./drawing { Drawing, Mark, Shape, nearest_on_cloth }
import ./vector { Vector }

// Keeping fewer of the pointer's positions steadies a line, and shortens its link.
const point_spacing = 35.0
const eraser_reach = 55.0

pub type Tool = draw(Shape, Ink) | erase

// A drag that's under way. `result` is what the drawing becomes if it's finished now.
data Gesture { tool: Tool, points: List<Point>, result: Drawing }

// What Undo goes back to.
data Version { drawing: Drawing, cleared: Drawing? = none }

// `cleared` is the drawing that Clear took, for as long as nothing has been drawn since.
pub type Sketch {
  pub readonly drawing: Drawing,
  pub readonly cleared: Drawing? = none,
  pub readonly is_out_of_ink: Bool = false,
  gesture: Gesture? = none,
  history: undo.History<Version>,
}

pub fn Sketch.new(take drawing: Drawing) -> Sketch {
  Sketch { drawing, history: undo.History<Version>.new(max_steps: 200) }
}

// The drawing, with the drag that's under way.
pub fn Sketch.shown(self) -> Drawing { @gesture?.result else @drawing }

pub fn Sketch.is_dragging(self) -> Bool { @gesture is not none }

pub fn Sketch.begin(edit self, tool: Tool, at: Vector) {
  @is_out_of_ink = false
  @gesture = Gesture { tool, points: [], result: @drawing }
  @move_to(at)
}

pub fn Sketch.move_to(edit self, at: Vector) {
  if edit @gesture is some(gesture) {
    // A line can't go on from where it ran dry, but a stamp can still be made smaller.
    if @is_out_of_ink and gesture.tool is :draw(:line, _) { return }

    // Ink has to stay on the cloth, but the eraser goes wherever the hand does.
    point = if gesture.tool == :erase { Point.near(at) } else { nearest_on_cloth(Point.near(at)) }
    @is_out_of_ink = not gesture.extend(point, @drawing)
  }
}

// Returns false if the ink ran out, which leaves the mark as it was.
fn Gesture.extend(edit self, point: Point, before: Drawing) -> Bool {
  (last, here) = ((@points.last() else point).vector(), point.vector())
  :draw(shape, ink) = @tool else {
    @result.erase(
      curves.trace_curve(last.distance_to(here), t => last.toward(here, t)),
      eraser_reach,
    )
    @points = [point]
    return true
  }

  points: List<Point> = if @points.last() == point { @points } else { @points + [point] }
  var result = before
  if not result.add(Mark { shape, ink, points }) { return false }
  @result = result

  // A mark always ends at the hand, but that point only stays once a line has gone far enough.
  is_kept = @points.is_empty() or (shape == :line and last.distance_to(here) >= point_spacing)
  if is_kept { @points = points }
  true
}

pub fn Sketch.finish(edit self) { @change_to(Version { drawing: @shown() }) }
pub fn Sketch.cancel(edit self) { @gesture = none }

pub fn Sketch.clear(edit self) {
  @is_out_of_ink = false
  @change_to(Version { drawing: Drawing.blank(), cleared: @drawing })
}

fn Sketch.change_to(edit self, take version: Version) {
  @cancel()
  if version.drawing == @drawing { return }
  @history.record(@version())
  @go_to(version)
}

fn Sketch.version(self) -> Version { Version { drawing: @drawing, cleared: @cleared } }

fn Sketch.go_to(edit self, take version: Version) {
  @drawing = version.drawing
  @cleared = version.cleared
}

pub fn Sketch.can_undo(self) -> Bool { @history.can_undo() }
pub fn Sketch.can_redo(self) -> Bool { @history.can_redo() }

pub fn Sketch.undo(edit self) {
  @cancel()
  @is_out_of_ink = false
  var version = @version()
  @history.undo(edit version)
  @go_to(version)
}

pub fn Sketch.redo(edit self) {
  @cancel()
  @is_out_of_ink = false
  var version = @version()
  @history.redo(edit version)
  @go_to(version)
}
