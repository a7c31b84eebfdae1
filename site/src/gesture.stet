// One drag of a pen, a stamp or the eraser, while it's under way.
import ./cloth { Ink, Point }
import ./curves
import ./drawing { Drawing, Mark, Shape, nearest_on_cloth }
import ./vector { Vector }

// Keeping fewer of the pointer's positions steadies a line, and shortens its link.
const point_spacing = 35.0
const eraser_reach = 55.0

pub type Tool = draw(Shape, Ink) | erase

// `result` is what the drawing becomes if the drag is finished now. `has_run_dry` says that there
// was too little ink to follow the hand's last move.
pub type Gesture {
  tool: Tool,
  points: List<Point> = [],
  pub readonly result: Drawing,
  pub readonly has_run_dry: Bool = false,
}

pub fn Gesture.new(tool: Tool, take drawing: Drawing) -> Gesture {
  Gesture { tool, result: drawing }
}

// `before` is the drawing that the gesture began on.
pub fn Gesture.move_to(edit self, at: Vector, before: Drawing) {
  // Ink has to stay on the cloth, but the eraser goes wherever the hand does.
  match @tool {
    :erase => @erase_to(Point.near(at))

    // A line can't go on from where it ran dry, but a stamp can still be made smaller.
    :draw(:line, _) if @has_run_dry => {}
    :draw(shape, ink) => @draw_to(nearest_on_cloth(Point.near(at)), shape, ink, before)
  }
}

fn Gesture.erase_to(edit self, point: Point) {
  (last, here) = ((@points.last() else point).vector(), point.vector())
  @result.erase(curves.trace_curve(last.distance_to(here), t => last.toward(here, t)), eraser_reach)
  @points = [point]
}

// If the ink runs out, the mark stays as it was.
fn Gesture.draw_to(edit self, point: Point, shape: Shape, ink: Ink, before: Drawing) {
  points: List<Point> = if @points.last() == point { @points } else { @points + [point] }
  var result = before
  @has_run_dry = not result.add(Mark { shape, ink, points })
  if @has_run_dry { return }
  @result = result

  // A mark always ends at the hand, but that point only stays once a line has gone far enough.
  is_kept = if @points.last() is some(last) {
    shape == :line and last.vector().distance_to(point.vector()) >= point_spacing
  } else {
    true
  }

  if is_kept { @points = points }
}
