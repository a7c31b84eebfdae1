// Plays the page as a person would.
import test_tabs { BrowserTab, TestColor, becomes_true, css, open_blank_tab, open_tab, wait }
import ./secret { Secret }

// Opens the page without its animations, which are slow to paint in a test.
pub fn open_still(address: Str, browser: Str = "tab") -> BrowserTab {
  tab = open_tab(address, browser: browser)
  tab.set_reduced_motion(true)
  tab
}

// Opens the page on a touch screen. It's as large as a desktop's, unless it's given a phone's size.
pub fn open_by_touch(address: Str, size: (Int, Int)? = none, is_still: Bool = true) -> BrowserTab {
  tab = open_blank_tab()
  tab.add_touch_screen()
  tab.set_reduced_motion(is_still)
  if size is some((across, down)) { tab.resize(across, down) }
  tab.visit(address)
  tab
}

pub fn status(tab: BrowserTab) -> Text { tab.texts(css(".bar [role=status]")).join("") }

// How wide the page says that the curtain is.
pub fn width(tab: BrowserTab) -> Int {
  tab.texts(css(".widths dd"))[0].to_int() else panic("the width isn't a number")
}

// What the browser holds once a drawing has been saved.
pub fn as_stored(code: Str) -> Text { "\"{code}\"" }

// The page hears of this as if another tab had saved it.
pub fn store_secret(tab: BrowserTab, code: Str) { tab.store(:local, "secret", as_stored(code)) }

pub fn stored_secret(tab: BrowserTab) -> Secret {
  code = tab.stored(:local, "secret")?.replace("\"", "") else panic("nothing is saved")
  Secret.from_code(code) else panic("what's saved can't be read")
}

// The pixel of the stage that's `place` columns from the left of a curtain at rest, and `y` threads
// down its print. This works the camera out again, so that it checks the page's.
pub fn pixel(tab: BrowserTab, columns: Int, place: F64, y: F64) -> (F64, F64) {
  stage = tab.bounding_box(css(".stage"))
  scale = min(stage.width / (F64(max(columns, 26) + 2) * 100.0), stage.height / 3160.0)
  x = (place - F64(columns) / 2.0) * 100.0
  (stage.width / 2.0 + x * scale, stage.height / 2.0 + (y - 1020.0) * scale)
}

// Presses at one place and moves to another, without letting go.
pub fn hold(tab: BrowserTab, from: Int, to: Int, y: F64 = 1000.0) {
  (from_x, down) = pixel(tab, width(tab), F64(from), y)
  (to_x, _) = pixel(tab, width(tab), F64(to), y)
  tab.point_at(css(".stage"), from_x, down)
  tab.pointer_down()
  tab.point_at(css(".stage"), to_x, down)
}

pub fn drag(tab: BrowserTab, from: Int, to: Int, y: F64 = 1000.0) {
  hold(tab, from, to, y: y)
  tab.pointer_up()
}

// The duck's cloth has 46 columns, and hides 6 to 12, 18 to 26 and 32 to 40.
pub fn solve_duck(tab: BrowserTab) {
  drag(tab, 32, 40)
  drag(tab, 26, 18)
  drag(tab, 6, 12)
}

// The easel's pixel for a point that's measured in threads.
pub fn easel_pixel(tab: BrowserTab, point: (Int, Int)) -> (F64, F64) {
  scale = tab.bounding_box(css(".easel")).width / 2400.0
  (F64(point.0) * scale, F64(point.1) * scale)
}

pub fn draw(tab: BrowserTab, path: [(Int, Int)]) {
  for i, point in path {
    (x, y) = easel_pixel(tab, point)
    tab.point_at(css(".easel"), x, y)
    if i == 0 { tab.pointer_down() }
  }

  tab.pointer_up()
}

pub fn marks(tab: BrowserTab) -> Text {
  tab.name_of(css(".easel")).replace("Your drawing, with ", "")
}

pub fn summary(tab: BrowserTab) -> Text { tab.texts(css(".summary")).join("") }

// The part of the studio's link that comes after its "#secret=".
pub fn copied_code(tab: BrowserTab) -> Text {
  tab.click("Copy a link")
  tab.copied()?.cut_text("#secret=").1 else panic("no link was copied")
}

// Opens the studio on a drawing, as if it had been made there earlier.
pub fn open_studio(code: Str) -> BrowserTab {
  tab = open_still("/#draw")
  store_secret(tab, code)
  tab
}

// The newest is at the top.
pub fn last_toast(tab: BrowserTab) -> Text {
  tab.texts(css(".toast")).first()?.replace(" ×", "") else ""
}

// Each cut on the easel, as its crease and its depth.
pub fn shown_cuts(tab: BrowserTab) -> Text {
  (creases, depths) = (tab.texts(css(".cut small")), tab.texts(css(".cut b")))
  List.filled_by(creases.size, i => "{creases[i]}:{depths[i]}").join(" ")
}

// Each strip is given by its first and last columns.
pub fn hidden_strips(code: Str) -> Text {
  puzzle = Secret.from_code(code)?.recipe().puzzle() else panic("it makes no puzzle")
  puzzle.solution.pleats.map(pleat => "{pleat.start}-{pleat.end() - 1}").join(" ")
}

pub fn snip(tab: BrowserTab, crease: Int) {
  tab.click("Scissors")
  draw(tab, [(100 * crease, 1000)])
}

pub fn easel_color(tab: BrowserTab, point: (Int, Int)) -> TestColor {
  wait(50ms)
  (x, y) = easel_pixel(tab, point)
  tab.color_at(css(".easel"), x, y)
}

pub fn verdict(tab: BrowserTab) -> Text { tab.texts(css(".fairness p")).join("") }

pub const checking = "Checking whether it's fair…"
pub const fair = "Fair: only the picture fits."
pub const unfair = "A wrong pleating fits too. Try Add cover, or other cuts."

pub fn comes_to_say(tab: BrowserTab, words: Str) -> Bool {
  becomes_true(2s, () => verdict(tab) == words)
}
