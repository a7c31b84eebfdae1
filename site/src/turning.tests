// A phone that's turned on its side, as the page suggests.
import test_tabs { BrowserTab, css, open_blank_tab }
import ./hands { pixel, status, width }

with test_tabs

fn open_upright(across: Int, down: Int) -> BrowserTab {
  tab = open_blank_tab()
  tab.add_touch_screen()
  tab.set_reduced_motion(true)
  tab.resize(across, down)
  tab.visit("/#1")
  expect tab.is_visible("Turn your phone sideways for a closer look.")
  tab
}

// In pixels.
fn flat_width(tab: BrowserTab) -> F64 { pixel(tab, 46, 46.0, 0.0).0 - pixel(tab, 46, 0.0, 0.0).0 }

fn swipe(tab: BrowserTab, from: Int, to: Int, y: F64 = 1000.0) {
  (start, end) = (pixel(tab, width(tab), F64(from), y), pixel(tab, width(tab), F64(to), y))
  tab.finger_down(css(".stage"), start.0, start.1)
  tab.finger_move(css(".stage"), end.0, end.1)
  tab.finger_up()
}

test "on a small phone's side, the curtain is no smaller, and a peg slides by one column" {
  set_time_limit(120s)
  (short, long) = each((320, 568), (360, 592))
  tab = open_upright(short, long)
  upright = flat_width(tab)
  tab.resize(long, short)
  expect flat_width(tab) >= upright
  swipe(tab, 6, 12)
  expect width(tab) == 40
  swipe(tab, 6, 7, y: -200.0)
  expect width(tab) == 40

  // The pleat was the solution's, until it slid.
  tab.tap("Hint")
  expect status(tab).starts_with("The ringed pleat isn't right.")
}
