// A phone that's turned on its side, as the page suggests.
import test_tabs { BrowserTab, css }
import ./hands { open_by_touch, pixel, status, width }

with test_tabs

fn open_upright(across: Int, down: Int) -> BrowserTab {
  tab = open_by_touch("/#1", size: (across, down))
  expect tab.is_visible("Turn your phone sideways for a closer look.")
  tab
}

// In pixels.
fn flat_width(tab: BrowserTab) -> F64 { pixel(tab, 46, 46.0, 0.0).0 - pixel(tab, 46, 0.0, 0.0).0 }

fn swipe(tab: BrowserTab, from: Int, to: Int, y: F64 = 1000.0) {
  (start, end) = (pixel(tab, width(tab), F64(from), y), pixel(tab, width(tab), F64(to), y))
  tab.finger_down(css(".stage"), start.0, start.1)
  tab.finger_move(css(".stage"), end.0, end.1)
  tab.finger_up()
}

test "on a small phone's side, the curtain is no smaller, and a peg slides by one column" {
  set_time_limit(120s)
  (short, long) = each((320, 568), (360, 592))
  tab = open_upright(short, long)
  upright = flat_width(tab)
  tab.resize(long, short)
  expect flat_width(tab) >= upright
  swipe(tab, 6, 12)
  expect width(tab) == 40
  swipe(tab, 6, 7, y: -200.0)
  expect width(tab) == 40

  // The pleat was the solution's, until it slid.
  tab.tap("Hint")
  expect status(tab).starts_with("The ringed pleat isn't right.")
}

// The page suggests turning any touch screen that's up to 500 pixels wide. These are the short and
// long sides of phones of every size and shape, and of those beside each change of layout.
fn phones() -> List<(Int, Int)> {
  var sizes: List<(Int, Int)> = [(320, 599), (320, 600), (320, 659), (320, 660), (481, 780)]
  for short in 320..=500 by 20 {
    for percent in 150..=230 by 16 { sizes.push((short, short * percent / 100)) }
  }

  sizes
}

// Each control is whole on the screen with no scrolling, is big enough to press, and is clear of
// the others.
fn expect_in_reach(tab: BrowserTab, across: Int, down: Int) {
  boxes = tab.bounding_boxes(css(".top :is(a, button), .bar :is(a, button, dl, p)"))
  for i, box in boxes {
    expect 0.0 <= box.x and box.x + box.width <= F64(across) and box.width >= 32.0
    expect 0.0 <= box.y and box.y + box.height <= F64(down)
    expect boxes[..i].all(it => it.x + it.width <= box.x or it.y + it.height <= box.y)
  }

  expect not tab.overflows_horizontally(css("html, .top, .bar, .bar :is(a, button)"))
}

test "any phone that's told to turn gets a closer look, with every button in reach" {
  set_time_limit(120s)
  tab = open_upright(320, 568)
  for (short, long) in phones() {
    tab.resize(short, long)
    upright = flat_width(tab)
    tab.resize(long, short)
    expect flat_width(tab) >= upright
    expect_in_reach(tab, long, short)
  }

  for (from, to) in [(32, 40), (18, 26), (6, 12)] { swipe(tab, from, to) }
  expect status(tab) == "A rubber duck!"
  for (short, long) in phones() {
    tab.resize(long, short)
    expect_in_reach(tab, long, short)
  }
}
