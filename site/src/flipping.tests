// The Flip button, as the maker and a friend meet it.
import test_tabs { BrowserTab, TestColor, css }
import ./cloth { Point }
import ./drawing { Drawing }
import ./hands {
  comes_to_say, copied_code, drag, draw, easel_color, fair, hidden_strips, last_toast, marks,
  open_by_touch, open_still, open_studio, shown_cuts, snip, status, store_secret, stored_secret,
  summary,
}
import ./helpers {
  cut_wedge_code, cuts_at, drawing_of, flipped_wedge, inky, mark_of, points_at, wedge_code,
}
import ./secret { Secret }

with test_tabs

const navy = TestColor { r: 0x24, g: 0x40, b: 0x6e, a: 255 }

test "the flipped wedge points the other way, and the page cuts it afresh" {
  set_time_limit(120s)
  tab = open_studio(wedge_code)
  expect easel_color(tab, (750, 1550)) == navy and easel_color(tab, (1650, 1550)).a == 0
  tab.click("Flip")
  expect easel_color(tab, (750, 1550)).a == 0 and easel_color(tab, (1650, 1550)) == navy
  expect copied_code(tab) == Secret { drawing: flipped_wedge(), pleat_count: 1 }.code()
  expect shown_cuts(tab) == "12:4" and tab.is_enabled("Pleats")
  expect comes_to_say(tab, fair)
}

// Gives the studio after the flip, and the link from before it.
fn flip_named_wedge() -> (BrowserTab, Text) {
  tab = open_studio(cut_wedge_code)
  tab.type("What is it?", "A wedge")
  before = copied_code(tab)
  tab.click("Flip")
  (tab, before)
}

test "cuts by hand follow a flip, and a friend solves the flipped curtain" {
  set_time_limit(120s)
  (tab, _) = flip_named_wedge()
  expect shown_cuts(tab) == "6:3 12:4 19:2" and tab.value("Pleats") == "1"
  expect summary(tab) == "3 pleats hide 18 of its 42 columns."
  expect not tab.screen().contains("removed")
  code = copied_code(tab)
  expect hidden_strips(code) == "6-11 18-25 33-36"

  friend = open_still("/#secret={code}", browser: "friend")
  for (from, to) in [(6, 12), (12, 20), (19, 23)] { drag(friend, from, to) }
  expect status(friend) == "A wedge!"
}

test "Undo, Redo and a second flip each give back a link exactly" {
  set_time_limit(120s)
  (tab, before) = flip_named_wedge()
  after = copied_code(tab)
  tab.click("Undo")
  expect copied_code(tab) == before and before != after and tab.is_disabled("Undo")
  tab.click("Redo")
  expect copied_code(tab) == after
  tab.click("Flip")
  expect copied_code(tab) == before
}

test "a flip outlasts a reload and Clear, and an empty easel can't be flipped" {
  set_time_limit(120s)
  (tab, _) = flip_named_wedge()
  after = copied_code(tab)
  tab.reload()
  expect shown_cuts(tab) == "6:3 12:4 19:2" and easel_color(tab, (1650, 1550)) == navy
  tab.click("Clear")
  expect tab.is_disabled("Flip")
  tab.reload()
  expect tab.is_disabled("Flip")
  tab.click("Undo")
  expect copied_code(tab) == after and tab.is_enabled("Flip")
}

test "stamps turn, keep their inks, and can still be erased singly" {
  set_time_limit(120s)
  tab = open_still("/#draw")
  tab.click("Fish")
  draw(tab, [(600, 1000)])
  tab.click("Seaweed")
  draw(tab, [(400, 1800), (700, 900)])
  tab.click("Bubble")
  draw(tab, [(500, 400), (650, 400)])
  tab.click("Flip")
  expect stored_secret(tab).drawing.marks == [
    mark_of(:fish, :gold, [(1800, 1000), (1675, 1000)]),
    mark_of(:seaweed, :kelp, [(2000, 1800), (1700, 900)]),
    mark_of(:bubble, :sky, [(1900, 400), (1750, 400)]),
  ]

  tab.click("Eraser")
  for gone, spot in [(2000, 1800), (2050, 400), (1675, 1000)] {
    draw(tab, [spot])
    expect marks(tab) == (2 - gone).with_noun("mark", "marks")
  }
}

fn bubble_middles(drawing: Drawing) -> List<Point> {
  drawing.marks.filter(mark => mark.shape == :bubble).map(mark => mark.points[0])
}

test "cover turns with the rest, and one Undo takes back only the flip" {
  set_time_limit(120s)
  tab = open_studio(wedge_code)
  for button in ["Flip", "Add cover"] { tab.click(button) }
  (code, covered) = (copied_code(tab), stored_secret(tab).drawing)
  tab.click("Flip")
  expect marks(tab) == "{covered.marks.size} marks" and bubble_middles(covered).size > 10
  expect bubble_middles(stored_secret(tab).drawing)
    == bubble_middles(covered).map(middle => Point { ..middle, x: 2400 - middle.x })
  tab.click("Undo")
  expect copied_code(tab) == code
}

test "the studio says so if a flip leaves a cut with no line, and the page cuts once none is left" {
  set_time_limit(120s)
  drawing = drawing_of([mark_of(:seaweed, :kelp, [(1020, 1500)])])
  code = Secret { drawing, hand_cuts: cuts_at([(12, 3)]) }.code()
  tab = open_studio(code)
  tab.click("Flip")
  expect last_toast(tab) == "1 cut was removed, since no line crosses there now."
  expect tab.is_enabled("Pleats") and tab.is_enabled("Try it")
  tab.click("Undo")
  expect copied_code(tab) == code
}

test "with all of the ink used, a flip is only refused if it needs more" {
  set_time_limit(120s)
  tab = open_studio(Secret { drawing: inky(78) }.code())
  tab.click("Flip")
  expect stored_secret(tab).drawing.marks.last()?.points == points_at([(2390, 10)])

  // These dots leave too little for the drag that turns a clicked fish.
  var drawing = inky(0)
  expect drawing.add(mark_of(:fish, :gold, [(600, 1000)]))
  while drawing.add(mark_of(:line, :navy, [(10, 10)])) {}
  code = Secret { drawing }.code()
  store_secret(tab, code)
  tab.click("Flip")
  expect last_toast(tab) == "There's too little ink left to flip. Erase something first."
  expect copied_code(tab) == code and tab.is_disabled("Undo")
}

test "a flip shows in another tab, which can go on from it" {
  set_time_limit(120s)
  (tab, other) = (open_studio(cut_wedge_code), open_still("/#draw"))
  tab.click("Flip")
  snip(other, 9)
  other.click("Flip")
  expect shown_cuts(tab) == "5:2 12:4 15:2 18:3" and tab.is_disabled("Undo")
}

test "the keyboard flips a drawing, along with a line that it hasn't finished" {
  set_time_limit(120s)
  tab = open_studio(wedge_code)
  for key in ["space", "right", "right"] { tab.press_in(css(".easel"), key) }
  for key in ["tab", "tab", each("enter", "space")] { tab.press(key) }
  expect tab.is_focused("Flip")
  expect stored_secret(tab).drawing.marks.map(mark => mark.points.last()?.x else 0)
    == [250, 1150, 1100]
}

test "on a phone, a finger flips a drawing, and the buttons stay on the screen" {
  set_time_limit(120s)
  tab = open_by_touch("/#draw", size: (320, 568), is_still: false)
  store_secret(tab, cut_wedge_code)
  tab.tap("Flip")
  expect shown_cuts(tab) == "6:3 12:4 19:2" and not tab.overflows_horizontally(css("main"))
}
