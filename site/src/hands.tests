// Plays the page as a person would.
import test_tabs { BrowserTab, css, open_tab }
import ./secret { Secret }

// Opens the page without its animations, which are slow to paint in a test.
pub fn open_still(address: Str) -> BrowserTab {
  tab = open_tab(address)
  tab.set_reduced_motion(true)
  tab
}

pub fn status(tab: BrowserTab) -> Text { tab.texts(css(".bar [role=status]")).join("") }

// How wide the page says that the curtain is.
pub fn width(tab: BrowserTab) -> Int {
  tab.texts(css(".widths dd"))[0].to_int() else panic("the width isn't a number")
}

pub fn stored_secret(tab: BrowserTab) -> Secret {
  code = tab.stored(:local, "secret")?.replace("\"", "") else panic("nothing is saved")
  Secret.from_code(code) else panic("what's saved can't be read")
}

// The pixel of the stage that's `place` columns from the left of a curtain at rest, and `y` threads
// down its print. This works the camera out again, so that it checks the page's.
pub fn pixel(tab: BrowserTab, columns: Int, place: F64, y: F64) -> (F64, F64) {
  stage = tab.bounding_box(css(".stage"))
  scale = min(stage.width / (F64(max(columns, 26) + 2) * 100.0), stage.height / 3160.0)
  x = (place - F64(columns) / 2.0) * 100.0
  (stage.width / 2.0 + x * scale, stage.height / 2.0 + (y - 1020.0) * scale)
}

// Presses at one place and moves to another, without letting go.
pub fn hold(tab: BrowserTab, from: Int, to: Int, y: F64 = 1000.0) {
  (from_x, down) = pixel(tab, width(tab), F64(from), y)
  (to_x, _) = pixel(tab, width(tab), F64(to), y)
  tab.point_at(css(".stage"), from_x, down)
  tab.pointer_down()
  tab.point_at(css(".stage"), to_x, down)
}

pub fn drag(tab: BrowserTab, from: Int, to: Int, y: F64 = 1000.0) {
  hold(tab, from, to, y: y)
  tab.pointer_up()
}

// The duck's cloth has 46 columns, and hides 6 to 12, 18 to 26 and 32 to 40.
pub fn solve_duck(tab: BrowserTab) {
  drag(tab, 32, 40)
  drag(tab, 26, 18)
  drag(tab, 6, 12)
}
