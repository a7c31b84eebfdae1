import test_tabs
import ./cloth { Stroke }
import ./curves
import ./drawing { Shape }
import ./hands {
  copied_code, drag, hidden_strips, last_toast, marks, open_still, open_studio, shown_cuts, status,
  summary,
}
import ./helpers { Presses, circle, cut_wedge_code, drawn, inky, penned }
import ./secret { Secret }
import ./vector { Vector }

// These checks go by the lines themselves, and not by the grid that the cover is laid out on.
fn stamps_added(drawing: Drawing, covered: Drawing) -> List<Mark> {
  expect covered.marks[..drawing.marks.size] == drawing.marks
  covered.marks[drawing.marks.size..]
}

fn spots_of(stamps: [Mark]) -> List<Vector> {
  stamps.flat_map(mark => mark.strokes()).flat_map(stroke => stroke.path())
}

// Whether the line from one point to another passes to the right of a spot.
fn passes_right_of(from: Vector, to: Vector, spot: Vector) -> Bool {
  (from.y <= spot.y) != (to.y <= spot.y)
    and from.toward(to, (spot.y - from.y) / (to.y - from.y)).x > spot.x
}

fn is_inside(spot: Vector, path: [Vector]) -> Bool {
  var is_odd = false
  for i, from in path {
    if passes_right_of(from, path[(i + 1) % path.size], spot) { is_odd = not is_odd }
  }

  is_odd
}

// A line is 19 threads thick, and a stamp's points are under 35 apart.
fn expect_clear_of(picture: [Stroke], stamps: [Mark]) {
  spots = spots_of(stamps)
  for stroke in picture {
    path = stroke.path()
    expect not spots.any(spot => curves.passes_near(path, spot, 40.0))
    if stroke.is_loop() { expect not spots.any(spot => is_inside(spot, path)) }
  }
}

// The middles of bare squares of 350 threads, on a grid of 50. Any square of 400 holds one of
// those.
fn bare_squares(drawing: Drawing) -> List<Vector> {
  var inked = Set<(Int, Int)>(), found = List<Vector>()
  for stroke in drawing.picture() {
    path = stroke.path()
    for i, to in path {
      from = path[max(i - 1, 0)]
      for spot in curves.trace_curve(from.distance_to(to), t => from.toward(to, t)) {
        inked.add((Point.near(spot).x / 50, Point.near(spot).y / 50))
      }
    }
  }

  for top in 0..=33 {
    for left in 0..=41 {
      is_inked = any y in top..top + 7 {
        any x in left..left + 7 { inked.has((x, y)) }
      }

      if not is_inked {
        found.push(Point { x: 50 * left + 175, y: 50 * top + 175 }.vector())
      }
    }
  }

  found
}

const middle = Vector { x: 1200.0, y: 1000.0 }

test "cover goes all round a circle, and leaves its inside bare" {
  set_time_limit(120s)
  drawing = penned([circle(1.0)])
  covered = cover(drawing, each(0..8))
  stamps = stamps_added(drawing, covered.drawing)
  for shape in [Shape.seaweed, :bubble] {
    sizes = stamps.filter(mark => mark.shape == shape).map(mark => mark.strokes()[0].points.size)
    expect Set.of(sizes).size >= 3
  }

  expect spots_of(stamps).all(spot => spot.distance_to(middle) > 530.0)
  expect bare_squares(covered.drawing).all(spot => spot.distance_to(middle) < 500.0)
  expect not covered.is_out_of_ink
}

// A spot is plainly outside every loop if a straight path leads from it to the cloth's edge.
fn is_in_the_open(spot: Vector, picture: [Stroke]) -> Bool {
  paths = picture.map(it => if it.is_loop() { it.path() + [it.path()[0]] } else { it.path() })
  [Vector { y: 2400.0 }, Vector { y: -2400.0 }].any(way => {
    steps = curves.trace_curve(2400.0, t => spot + way * t)
    not paths.any(path => steps.any(step => curves.passes_near(path, step, 40.0)))
  })
}

test "whatever is drawn, cover keeps clear of it, and leaves no bare square in the open" (
  presses: Presses,
  seed: u16,
) {
  set_time_limit(120s)
  drawing = drawn(presses[..min(presses.size, 4)])
  covered = cover(drawing, seed).drawing
  expect_clear_of(drawing.picture(), stamps_added(drawing, covered))
  expect not bare_squares(covered).any(spot => is_in_the_open(spot, drawing.picture()))
}

// A shape with a line of its own for each side.
fn sides(corners: [(Int, Int)]) -> Drawing {
  penned(List.filled_by(corners.size, i => [corners[i], corners[(i + 1) % corners.size]]))
}

test "a loop is closed if its ends nearly meet or cross, or if it's made of several lines" {
  set_time_limit(120s)
  (lines, is_closed) = each(
    (penned([circle(0.975)]), true),
    (penned([circle(1.2)]), true),
    (sides([(1200, 200), (2100, 1600), (300, 1600)]), true),
    (penned([circle(0.96)]), false),
    (penned([[(10, 600), (2390, 600)], [(10, 1400), (2390, 1400)]]), false),
  )
  spots = spots_of(stamps_added(lines, cover(lines, 0).drawing))
  expect spots.any(spot => spot.distance_to(middle) < 350.0) != is_closed
}

test "a box whose ink overlaps at every corner gets no cover inside, and an open one does" {
  set_time_limit(120s)
  (top, end, is_closed) =
    each((509, 520, true), (505, 520, true), (505, 523, true), (505, 905, false))
  box = penned([
    [(600, top), (1800, top)],
    [(1800, top), (1800, 1600)],
    [(1800, 1600), (600, 1600)],
    [(600, 1600), (600, end)],
  ])
  stamps = stamps_added(box, cover(box, 0).drawing)
  inside = stamps.count(mark => 600 < mark.points[0].x < 1800 and top < mark.points[0].y < 1600)
  expect stamps.size - inside > 20
  expect if is_closed { inside == 0 } else { inside > 5 }
}

test "cover stops when the ink runs out, with too little left for a bubble" {
  set_time_limit(120s)
  covered = cover(inky(each(0, 66)), 0)
  var drawing = covered.drawing
  expect covered.is_out_of_ink and drawing.marks[drawing.marks.size - 1].shape != :line
  expect not drawing.add(bubble(Point { x: 500, y: 500 }, 50))
}

test "Add cover needs a drawing, and one Undo gives back the link from before it" with test_tabs {
  set_time_limit(120s)
  expect open_still("/#draw").is_disabled("Add cover")
  before = Secret { drawing: penned([circle(1.0)]), pleat_count: 1 }.code()
  tab = open_studio(before)
  tab.click("Add cover")
  covered = Secret.from_code(copied_code(tab)) else panic("the link can't be read")
  expect covered.drawing.marks.size > 30 and marks(tab) == "{covered.drawing.marks.size} marks"
  tab.click("Undo")
  expect copied_code(tab) == before and tab.is_disabled("Undo")
}

// A yellow bubble that's seven columns wide, with Pleats at 2.
const bubble_code = "ABACAAAAAAABABACAAACSwPoYOPo"
const cuts_are_kept = "The cuts are now set by hand, so that cover can't move them."

test "the page's cuts stay on a small drawing, and become cuts by hand" with test_tabs {
  set_time_limit(120s)
  tab = open_studio(bubble_code)
  expect shown_cuts(tab) == "9:4 15:3" and tab.is_enabled("Pleats")
  tab.click("Add cover")
  expect shown_cuts(tab) == "9:4 15:3" and tab.is_disabled("Pleats")
  expect last_toast(tab) == cuts_are_kept and summary(tab) == "2 pleats hide 14 of its 38 columns."
  code = copied_code(tab)
  expect hidden_strips(code) == "9-16 23-28"
  tab.click("Undo")
  expect copied_code(tab) == bubble_code and tab.is_enabled("Pleats") and tab.is_disabled("Undo")
  tab.click("Redo")
  expect copied_code(tab) == code
  tab.click("Flip")
  expect shown_cuts(tab) == "9:3 15:4"

  friend = open_still("/#secret={code}")
  for (from, to) in [(9, 17), (15, 21)] { drag(friend, from, to) }
  expect status(friend) == "You found it!"
}

test "a second Add cover has no room, and Undo goes back through the page's cuts" with test_tabs {
  set_time_limit(120s)
  tab = open_studio(bubble_code)
  tab.click("Add cover")
  covered = copied_code(tab)
  tab.click("Add cover")
  expect last_toast(tab) == "There's no room for any cover." and copied_code(tab) == covered
  tab.click("Let the page cut")
  expect tab.is_enabled("Pleats")
  tab.click("Undo")
  expect copied_code(tab) == covered and shown_cuts(tab) == "9:4 15:3" and tab.is_disabled("Pleats")
  tab.click("Undo")
  expect copied_code(tab) == bubble_code and tab.is_disabled("Undo")
}

test "if there was no cut, the page cuts the covered drawing" with test_tabs {
  set_time_limit(120s)
  tab = open_studio(Secret { drawing: penned([[(1250, 500), (1250, 1500)]]) }.code())
  expect shown_cuts(tab) == ""
  tab.click("Add cover")
  expect summary(tab).starts_with("4 pleats hide") and tab.is_enabled("Pleats")
  expect not tab.screen().contains(cuts_are_kept)
}

test "cover keeps the cuts, and is in the picture that a friend finds" with test_tabs {
  set_time_limit(120s)
  tab = open_studio(cut_wedge_code)
  tab.click("Add cover")
  expect summary(tab) == "3 pleats hide 18 of its 42 columns."
  expect not tab.screen().contains(cuts_are_kept)
  puzzle = Secret.from_code(copied_code(tab))?.recipe().puzzle() else panic("it makes no puzzle")
  expect puzzle.solution.pleats.map(pleat => pleat.start) == [5, 16, 30]
  inks = puzzle.secret.flat_map(column => column.strokes.map(stroke => stroke.ink))
  expect inks.has(:kelp) and inks.has(:sky) and inks.has(:navy)
}

test "with no room or no ink for cover, the studio says so and changes nothing" with test_tabs {
  set_time_limit(120s)
  frame = sides([(10, 10), (2390, 10), (2390, 1990), (10, 1990)])
  (drawing, lack) = each((frame, "room"), (inky(70), "ink"))
  code = Secret { drawing }.code()
  tab = open_studio(code)
  tab.click("Add cover")
  expect last_toast(tab) == "There's no {lack} for any cover."
  expect tab.screen().contains("The ink has run out.") == (lack == "ink")
  expect copied_code(tab) == code and tab.is_disabled("Undo") and tab.is_enabled("Pleats")
}
