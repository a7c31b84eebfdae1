// How the page fits screens of each size, and above all a phone, upright or on its side.
import test_tabs { BrowserTab, css }
import ./hands {
  comes_to_say, drag, draw, open_by_touch, open_still, open_studio, pixel, status, unfair, width,
}
import ./helpers { wedge_code }

with test_tabs

test "each screen fits a phone, upright or on its side" {
  tab = open_still(each("/", "/#draw"))
  for (across, down) in [(360, 640), (740, 360)] {
    tab.resize(across, down)
    expect not tab.overflows_horizontally(css("html"))
      and not tab.overflows_horizontally(css("main"))
    expect tab.bounding_box(css("main")).height > F64(down) * 0.75
  }
}

test "a long name doesn't push the buttons off a phone" {
  tab = open_still("/#draw")
  draw(tab, [(1150, 300), (1250, 400)])
  tab.type("What is it?", "#HappyFortiethBirthdayToTheBestMumEver")
  tab.click("Try it")
  drag(tab, 12, 20)
  tab.resize(740, 360)
  expect not tab.overflows_horizontally(css("html"))
}

test "the whole easel can be seen on a phone that's on its side" {
  tab = open_still("/#draw")
  tab.resize(740, 360)
  expect tab.bounding_box(css(".easel")).height < tab.bounding_box(css("main")).height
}

const screens: List<(Int, Int)> = [
  (320, 568), (390, 800), (568, 320), (667, 375), (844, 390), (768, 600), (1280, 600),
]

test "on any screen, the easel leaves room to scroll by, and the widest name fits its bar" {
  set_time_limit(120s)
  tab = open_still("/#draw")
  draw(tab, [(1150, 300), (1250, 400)])
  tab.type("What is it?", each("W".repeat(40), "WWWWWWW ".repeat(5)))
  for (across, down) in screens {
    tab.resize(across, down)
    expect tab.bounding_box(css(".easel")).height + 40.0 <= tab.bounding_box(css("main")).height
  }

  tab.click("Try it")
  drag(tab, 12, 20)
  for (across, down) in screens {
    tab.resize(across, down)
    [bar, name, buttons] = [".bar", ".solved", ".bar .buttons"].map(it => tab.bounding_box(css(it)))
      else panic("there are three")
    expect not tab.overflows_horizontally(css("html"))
    expect bar.y <= name.y and name.y + name.height <= bar.y + bar.height
    expect name.x + name.width <= buttons.x or name.y + name.height <= buttons.y
  }
}

test "a verdict doesn't move the settings, even on a small phone" {
  tab = open_still("/#draw")
  tab.resize(320, 568)
  gap = gap_to_settings(tab)
  draw(tab, [(50, 1000), (2350, 1000)])
  expect comes_to_say(tab, unfair) and gap_to_settings(tab) == gap
  expect not tab.overflows_horizontally(css("main"))
}

fn gap_to_settings(tab: BrowserTab) -> F64 {
  tab.bounding_box(css(".settings")).y - tab.bounding_box(css(".fairness")).y
}

test "on a phone, more cuts don't push the settings down, and the last can still be changed" {
  set_time_limit(120s)
  tab = open_studio(wedge_code)
  tab.resize(320, 568)
  tab.click("Scissors")
  height = tab.bounding_box(css(".cut-list")).height
  tab.type("Pleats", "6")
  expect tab.count(css(".cut")) == 6 and not tab.overflows_horizontally(css("main"))

  // A mouse's browser may add a scroll bar, but a second row would be 40 pixels.
  expect tab.bounding_box(css(".cut-list")).height < height + 20.0
  tab.click("Remove the cut at crease {tab.texts(css(".cut small"))[5]}")
  expect tab.count(css(".cut")) == 5
}

// The rest are of a phone that's turned on its side, as the page suggests.
fn open_upright(across: Int, down: Int) -> BrowserTab {
  tab = open_by_touch("/#1", size: (across, down))
  expect tab.is_visible("Turn your phone sideways for a closer look.")
  tab
}

// In pixels.
fn flat_width(tab: BrowserTab) -> F64 { pixel(tab, 46, 46.0, 0.0).0 - pixel(tab, 46, 0.0, 0.0).0 }

fn swipe(tab: BrowserTab, from: Int, to: Int, y: F64 = 1000.0) {
  (start, end) = (pixel(tab, width(tab), F64(from), y), pixel(tab, width(tab), F64(to), y))
  tab.finger_down(css(".stage"), start.0, start.1)
  tab.finger_move(css(".stage"), end.0, end.1)
  tab.finger_up()
}

test "on a small phone's side, the curtain is no smaller, and a peg slides by one column" {
  set_time_limit(120s)
  (short, long) = each((320, 568), (360, 592))
  tab = open_upright(short, long)
  upright = flat_width(tab)
  tab.resize(long, short)
  expect flat_width(tab) >= upright
  swipe(tab, 6, 12)
  expect width(tab) == 40
  swipe(tab, 6, 7, y: -200.0)
  expect width(tab) == 40

  // The pleat was the solution's, until it slid.
  tab.tap("Hint")
  expect status(tab).starts_with("The ringed pleat isn't right.")
}

// The page suggests turning any touch screen that's up to 500 pixels wide. These are the short and
// long sides of phones of every size and shape, and of those beside each change of layout.
fn phones() -> List<(Int, Int)> {
  var sizes: List<(Int, Int)> = [(320, 599), (320, 600), (320, 659), (320, 660), (481, 780)]
  for short in 320..=500 by 20 {
    for percent in 150..=230 by 16 { sizes.push((short, short * percent / 100)) }
  }

  sizes
}

// Each control is whole on the screen with no scrolling, is big enough to press, and is clear of
// the others.
fn expect_in_reach(tab: BrowserTab, across: Int, down: Int) {
  boxes = tab.bounding_boxes(css(".top :is(a, button), .bar :is(a, button, dl, p)"))
  for i, box in boxes {
    expect 0.0 <= box.x and box.x + box.width <= F64(across) and box.width >= 32.0
    expect 0.0 <= box.y and box.y + box.height <= F64(down)
    expect boxes[..i].all(it => it.x + it.width <= box.x or it.y + it.height <= box.y)
  }

  expect not tab.overflows_horizontally(css("html, .top, .bar, .bar :is(a, button)"))
}

test "any phone that's told to turn gets a closer look, with every button in reach" {
  set_time_limit(120s)
  tab = open_upright(320, 568)
  for (short, long) in phones() {
    tab.resize(short, long)
    upright = flat_width(tab)
    tab.resize(long, short)
    expect flat_width(tab) >= upright
    expect_in_reach(tab, long, short)
  }

  for (from, to) in [(32, 40), (18, 26), (6, 12)] { swipe(tab, from, to) }
  expect status(tab) == "A rubber duck!"
  for (short, long) in phones() {
    tab.resize(long, short)
    expect_in_reach(tab, long, short)
  }
}
