import test_tabs { BrowserTab, TestColor, css, open_tab, wait }
import ./curves
import ./levels { Level }
import ./vector { Vector }
import ./hands { drag, hold, open_by_touch, open_still, pixel, solve_duck, status, width }

with test_tabs

const peg_y = -200.0
const kelp = TestColor { r: 0x1f, g: 0x8a, b: 0x62, a: 255 }
const gold = TestColor { r: 0xeb, g: 0xa4, b: 0x17, a: 255 }

fn stage_color(tab: BrowserTab, place: F64, y: F64) -> TestColor {
  (x, down) = pixel(tab, width(tab), place, y)
  tab.color_at(css(".stage"), x, down)
}

test "three drags find the duck" {
  tab = open_still("/")
  expect tab.texts(css(".widths dd")) == ["46", "24"]
  solve_duck(tab)
  expect status(tab) == "A rubber duck!" and width(tab) == 24
}

test "a drag says how much it hides, and how many lines meet" {
  tab = open_still("/")
  hold(tab, 6, 12)
  expect status(tab) == "3 deep, hiding 6 columns: all 5 lines meet." and width(tab) == 40
  tab.pointer_up()
  expect status(tab).starts_with("16 columns too wide.")
}

test "a curtain that's too narrow, or only fits, isn't solved" {
  tab = open_still("/")
  drag(tab, 2, 24)
  expect status(tab).starts_with("It fits the rail, but that isn't the picture.")
  drag(tab, 10, 14)
  expect status(tab).starts_with("4 columns too narrow")
}

test "a drag stops at another pleat, and at the edge" {
  tab = open_still("/")
  drag(tab, 10, 12)
  hold(tab, 7, 17)
  expect status(tab).ends_with("Another pleat has the cloth beyond.") and width(tab) == 42
  tab.pointer_up()
  hold(tab, 1, -2)
  expect status(tab) == "Pull left or right. That's the edge of the cloth."
}

test "a peg slides its pleat when it's dragged, and lets it out when it's clicked" {
  tab = open_still("/")
  drag(tab, 7, 13)
  hold(tab, 7, 6, y: peg_y)
  expect status(tab) == "3 deep, hiding 6 columns: all 5 lines meet."
  tab.pointer_up()
  expect width(tab) == 40
  drag(tab, 6, 6, y: peg_y)
  expect width(tab) == 46
}

test "a click on the cloth, or a drag on the wall, does nothing" {
  tab = open_still("/")
  drag(tab, 9, 9)
  drag(tab, 9, 15, y: 2450.0)
  expect width(tab) == 46 and tab.is_disabled("Undo") and tab.is_disabled("Shake out")
}

test "shaking out can be undone, even after the whole cloth was tucked away" {
  tab = open_tab("/")
  drag(tab, 0, 46)
  wait(1s)
  expect width(tab) == 0
  tab.click("Shake out")
  expect width(tab) == 46
  tab.click("Undo")
  expect width(tab) == 0
}

test "a second finger is ignored, and an interrupted touch leaves no pleat" {
  tab = open_by_touch("/", is_still: false)
  (x, y) = pixel(tab, 46, 6.0, 1000.0)
  (far, _) = pixel(tab, 46, 12.0, 1000.0)
  tab.finger_down(css(".stage"), x, y)
  tab.finger_move(css(".stage"), far, y)
  tab.finger_down(css(".stage"), far + 100.0, y, finger: 2)
  tab.finger_move(css(".stage"), far + 300.0, y, finger: 2)
  tab.finger_up(finger: 2)
  expect status(tab).starts_with("3 deep")
  tab.cancel_touch()
  expect width(tab) == 46 and tab.is_disabled("Undo")
}

// The duck's belly is a level line 1680 threads down, from its column 10 to its column 14.
test "the print moves with the pleats, and shows its colors only while it's solved" {
  set_time_limit(120s)
  tab = open_tab("/")
  tab.set_frame_rate(10)
  wait(200ms)
  expect stage_color(tab, 17.5, 1680.0) == kelp
  solve_duck(tab)
  wait(6s)
  expect stage_color(tab, 11.5, 1680.0) == gold and stage_color(tab, 13.5, 1680.0) == gold
  tab.click("Undo")
  wait(1s)
  expect stage_color(tab, 17.5, 1680.0) == kelp
}

// The wet picture is painted over the cloth, so only the dry curtain shows what's really on it. The
// last pleat is kept in hand, which holds off the shower. The left side then stays where it was.
test "the pleated cloth has ink just where the picture does, before the shower covers it" {
  set_time_limit(120s)
  tab = open_still("/")
  drag(tab, 32, 40)
  drag(tab, 26, 18)
  hold(tab, 12, 6)
  wait(100ms)
  expect width(tab) == 24 and status(tab).starts_with("3 deep")

  paths = Level.duck.recipe().picture.map(stroke => stroke.path())
  inked = paths.flat_map(path => path.chunks(25).map(run => run[0]))
  bare = List
    .filled_by(96, i => Vector { x: F64(25 * i + 12), y: F64(i * 370 % 2000) })
    .filter(spot => not paths.any(path => curves.passes_near(path, spot, 40.0)))
  expect inked.size > 50 and bare.size > 50

  // Beads cover the ink at the fold that's in hand.
  for spot in inked.filter(spot => not spot.x.is_near(600.0, 45.0)) { expect is_inked(tab, spot) }
  for spot in bare { expect not is_inked(tab, spot) }
}

fn is_inked(tab: BrowserTab, spot: Vector) -> Bool {
  (x, y) = pixel(tab, 30, spot.x / 100.0, spot.y)
  tab.color_at(css(".stage"), x, y).r < 150
}

test "a peg is gold if every line meets, and red if not" {
  tab = open_still("/")
  drag(tab, 19, 23)
  drag(tab, 6, 12)
  wait(100ms)
  expect stage_color(tab, 6.45, -265.0) == TestColor { r: 0xff, g: 0xc5, b: 0x33, a: 255 }
  expect stage_color(tab, 13.45, -265.0) == TestColor { r: 0xf4, g: 0x80, b: 0x6b, a: 255 }
}

test "a hint marks the next strip, or else a pleat that's wrong" {
  tab = open_still("/")
  drag(tab, 6, 12)
  tab.click("Hint")
  wait(100ms)
  expect status(tab).starts_with("Drag from one dashed crease")
  tinted = [11.5, 12.5, 19.5, 20.5].map(place => stage_color(tab, place, 2030.0).b < 230)
  expect tinted == [false, true, true, false]

  drag(tab, 12, 18)
  expect status(tab).starts_with("10 columns too wide")
  tab.click("Hint")
  expect status(tab).starts_with("The ringed pleat isn't right")
}

fn press(tab: BrowserTab, key: Str, times: Int = 1) {
  for _ in 0..times { tab.press(key) }
}

test "the duck can be found with the keyboard alone" {
  set_time_limit(120s)
  tab = open_still("/")

  // The cursor begins in the middle, at 23.
  for (way, steps, pull, depth) in [
    ("right", 9, "right", 4), ("left", 6, "left", 4), ("left", 11, "right", 3),
  ] {
    press(tab, way, times: steps)
    press(tab, "space")
    press(tab, pull, times: depth)
    press(tab, "space")
  }

  expect status(tab).starts_with("It fits the rail")
  press(tab, "shift+left")
  expect status(tab) == "A rubber duck!"
  press(tab, "backspace")
  expect width(tab) == 30
  press(tab, "ctrl+z")
  expect status(tab) == "A rubber duck!"
}

test "pulling back from the edge takes effect at once" {
  tab = open_still("/")
  press(tab, "space")
  press(tab, "right", times: 15)
  expect status(tab).starts_with("11 deep")
  press(tab, "left")
  expect status(tab).starts_with("10 deep")
}

test "Escape drops a drag, and so does leaving the curtain with Tab" {
  tab = open_still("/")
  hold(tab, 6, 12)
  press(tab, "escape")
  tab.pointer_up()
  expect width(tab) == 46
  press(tab, "space")
  press(tab, "right")
  expect width(tab) == 44
  press(tab, "tab")
  expect width(tab) == 46 and tab.is_disabled("Undo")
}

test "on a phone, a finger that lands near a peg slides it" {
  tab = open_by_touch("/", size: (390, 800))
  drag(tab, 8, 14)
  (x, y) = pixel(tab, 40, 10.0, peg_y)
  (far, _) = pixel(tab, 40, 8.0, peg_y)
  tab.finger_down(css(".stage"), x, y)
  tab.finger_move(css(".stage"), far, y)
  expect status(tab) == "3 deep, hiding 6 columns: all 5 lines meet."
}

test "on a phone, a tap on the wall far above a peg leaves its pleat in" {
  tab = open_by_touch("/", size: (390, 800))
  drag(tab, 20, 26)
  tab.finger_down(css(".stage"), 195.0, 22.0)
  tab.finger_up()
  expect width(tab) == 40
}

// The wave under the duck crosses crease 6 at a height of 1864.
test "the side that's held follows the hand, and a bead marks a line that meets" {
  (from, to) = each((6, 12), (12, 6))
  tab = open_still("/")
  hold(tab, from, to)
  wait(100ms)
  (x, y) = pixel(tab, 46, F64(to), 1864.0)
  expect tab.color_at(css(".stage"), x, y) == TestColor { r: 0xff, g: 0xb4, b: 0, a: 255 }
}

test "a loose end gets a red dot" {
  tab = open_still("/")
  drag(tab, 6, 20)
  wait(100ms)
  expect stage_color(tab, 5.88, 1864.0) == TestColor { r: 0xe0, g: 0x40, b: 0x2a, a: 255 }
}
