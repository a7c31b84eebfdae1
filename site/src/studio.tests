import test_tabs { BrowserTab, TestColor, css, open_blank_tab, wait }
import ./hands { open_still }

with test_tabs

// The easel's pixel for a point that's measured in threads.
fn pixel(tab: BrowserTab, point: (Int, Int)) -> (F64, F64) {
  scale = tab.bounding_box(css(".easel")).width / 2400.0
  (F64(point.0) * scale, F64(point.1) * scale)
}

fn draw(tab: BrowserTab, path: [(Int, Int)]) {
  for i, point in path {
    (x, y) = pixel(tab, point)
    tab.point_at(css(".easel"), x, y)
    if i == 0 { tab.pointer_down() }
  }

  tab.pointer_up()
}

fn color(tab: BrowserTab, point: (Int, Int)) -> TestColor {
  wait(50ms)
  (x, y) = pixel(tab, point)
  tab.color_at(css(".easel"), x, y)
}

fn marks(tab: BrowserTab) -> Text {
  tab.name_of(css(".easel")).replace("Your drawing, with ", "")
}

test "a line appears where it's drawn, in the chosen ink, and can be erased and undone" {
  tab = open_still("/#draw")
  coral = TestColor { r: 0xe5, g: 0x57, b: 0x3f, a: 255 }
  tab.click("Coral red")
  draw(tab, [(300, 600), (2000, 600)])
  expect color(tab, (1200, 600)) == coral and color(tab, (2200, 600)).a == 0
  tab.click("Eraser")
  draw(tab, [(900, 300), (900, 900)])
  expect color(tab, (1200, 600)).a == 0
  tab.press("ctrl+z")
  expect color(tab, (1200, 600)) == coral
}

test "a stamp brings its own ink, and Clear can be undone" {
  tab = open_still("/#draw")
  tab.click("Bubble")
  draw(tab, [(1000, 1000), (1400, 1000)])
  expect color(tab, (600, 1000)) == TestColor { r: 0x3f, g: 0x9f, b: 0xd8, a: 255 }
  tab.click("Clear")
  expect marks(tab) == "0 marks"
  tab.click("Undo")
  expect marks(tab) == "1 mark"
}

test "the drawing outlasts a reload, and two tabs add to the same one" {
  (tab, other) = (open_still("/#draw"), open_still("/#draw"))
  draw(tab, [(300, 600), (2000, 600)])
  draw(other, [(300, 900), (2000, 900)])
  expect marks(tab) == "2 marks" and tab.is_disabled("Undo")
  tab.reload()
  expect marks(tab) == "2 marks"
}

test "an interrupted touch leaves no mark" {
  tab = open_blank_tab()
  tab.add_touch_screen()
  tab.visit("/#draw")
  tab.finger_down(css(".easel"), 50.0, 50.0)
  tab.finger_move(css(".easel"), 250.0, 90.0)
  tab.cancel_touch()
  expect marks(tab) == "0 marks"
  tab.tap(css(".easel"))
  expect marks(tab) == "1 mark"
}
