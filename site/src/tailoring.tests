import test_tabs { css }
import ./hands {
  copied_code, drag, draw, easel_pixel, hidden_strips, last_toast, marks, open_by_touch, open_still,
  open_studio, shown_cuts, snip, status, store_secret, stored_secret, summary,
}
import ./helpers { cut_wedge_code, wedge_code }

with test_tabs

test "the wedge shows the page's cut, and gets the link that it always did" {
  tab = open_studio(wedge_code)
  expect shown_cuts(tab) == "12:4" and summary(tab) == "1 pleat hides 8 of its 32 columns."
  expect copied_code(tab) == wedge_code
  expect tab.is_enabled("Pleats") and tab.is_disabled("Let the page cut")
  (easel, cut) = (tab.bounding_box(css(".easel")), tab.bounding_box(css(".cut")))
  expect cut.x.is_near(easel.x + easel.width / 2.0, 1.0) and cut.height == easel.height
}

test "a friend gets the cuts that were made by hand, and can solve the curtain" {
  set_time_limit(120s)
  tab = open_studio(wedge_code)
  snip(tab, 5)
  snip(tab, 18)
  tab.click("Make the cut at crease 18 deeper")
  expect shown_cuts(tab) == "5:2 12:4 18:3" and tab.is_disabled("Pleats")
  expect summary(tab) == "3 pleats hide 18 of its 42 columns."
  code = copied_code(tab)
  expect code == cut_wedge_code and hidden_strips(code) == "5-8 16-23 30-35"

  friend = open_still("/#secret={code}", browser: "friend")
  for (from, to) in [(5, 9), (12, 20), (18, 24)] { drag(friend, from, to) }
  expect status(friend) == "You found it!"

  // These move the cut at 18 to 13, and to 22.
  for moved in ["ANAD", "AWAD"] {
    friend.visit("/#secret={code.replace("ASAD", moved)}")
    expect friend.is_visible("This curtain is torn")
  }
}

test "a change that would break a limit says why, and leaves nothing to undo" {
  set_time_limit(120s)
  tab = open_studio(cut_wedge_code)
  snip(tab, 13)
  expect last_toast(tab) == "Two cuts can't be at neighboring creases."
  snip(tab, 2)
  expect last_toast(tab) == "A cut has to be at a crease that a line crosses."
  tab.click("Make the cut at crease 12 deeper")
  expect last_toast(tab) == "A cut can't be more than 4 deep."
  tab.click("Make the cut at crease 5 shallower")
  expect last_toast(tab) == "A cut has to be at least 2 deep."
  expect stored_secret(tab).code() == cut_wedge_code and tab.is_disabled("Undo")

  for crease in [8, 15, 21] { snip(tab, crease) }
  expect summary(tab) == "6 pleats hide 30 of its 54 columns."
  snip(tab, 10)
  expect last_toast(tab) == "A curtain can't have more than six cuts."
  tab.click("Make the cut at crease 5 deeper")
  expect last_toast(tab) == "The cuts can't be more than 15 deep in all."
  expect shown_cuts(tab) == "5:2 8:2 12:4 15:2 18:3 21:2"
  tab.click("Undo")
  expect shown_cuts(tab) == "5:2 8:2 12:4 15:2 18:3"
}

test "the only cut can't be removed, and the page still does the cutting" {
  tab = open_studio(wedge_code)
  if each(true, false) { snip(tab, 12) } else { tab.click("Remove the cut at crease 12") }
  expect last_toast(tab) == "A curtain needs at least one cut."
  expect shown_cuts(tab) == "12:4" and tab.is_enabled("Pleats") and tab.is_disabled("Undo")
}

test "a cut is erased with its line, and Undo brings back that or the cuts by hand" {
  set_time_limit(120s)
  tab = open_studio(cut_wedge_code)
  tab.click("Eraser")
  draw(tab, [(1675, 900)])
  expect shown_cuts(tab) == "5:2 12:4" and summary(tab) == "2 pleats hide 12 of its 36 columns."
  tab.click("Undo")
  expect marks(tab) == "2 marks" and summary(tab) == "3 pleats hide 18 of its 42 columns."
  tab.click("Let the page cut")
  expect copied_code(tab) == wedge_code and tab.is_enabled("Pleats")
  tab.click("Undo")
  expect copied_code(tab) == cut_wedge_code and tab.is_disabled("Pleats")
  tab.click("Redo")
  expect copied_code(tab) == wedge_code
}

test "the cuts outlast New doodles, Clear and a reload" {
  set_time_limit(120s)
  tab = open_studio(cut_wedge_code)
  tab.click("New doodles")
  tab.click("Clear")
  tab.reload()
  expect shown_cuts(tab) == "" and tab.is_enabled("Pleats")
  tab.click("Undo")
  expect marks(tab) == "2 marks" and shown_cuts(tab) == "5:2 12:4 18:3"
  code = copied_code(tab)
  expect code != cut_wedge_code and hidden_strips(code) == "5-8 16-23 30-35"
}

test "a maker who wants fewer cuts than Pleats isn't told to draw wider" {
  tab = open_studio(wedge_code)
  tab.type("Pleats", "2")
  tab.click("Remove the cut at crease {tab.texts(css(".cut small"))[0]}")
  expect summary(tab).starts_with("1 pleat hides") and summary(tab).ends_with("columns.")
}

test "two tabs change the same cuts, and neither undoes the other's" {
  set_time_limit(120s)
  (tab, other) = (open_studio(wedge_code), open_still("/#draw"))
  snip(tab, 5)
  snip(other, 18)
  expect shown_cuts(tab) == "5:2 12:4 18:2" and tab.is_disabled("Undo")
  tab.click("New doodles")
  other.click("Undo")
  expect shown_cuts(tab) == "5:2 12:4" and stored_secret(tab).seed == 1
}

test "the keyboard alone adds and removes cuts, and sets their depths" {
  set_time_limit(120s)
  tab = open_studio(wedge_code)
  tab.press_in("Scissors", "enter")
  tab.press_in("Deep navy", "tab")
  for key in ["down", "right", "right", "up", "space", "up"] { tab.press(key) }
  expect shown_cuts(tab) == "12:3 14:3" and tab.texts(css(".aimed")) == ["At crease 14."]
  expect tab.bounding_box(css(".aim")).x == tab.bounding_box(css(".cut:last-child")).x
  for key in ["left", "left", "space"] { tab.press(key) }
  tab.press_in("Make the cut at crease 14 deeper", "enter")
  expect shown_cuts(tab) == "14:4" and marks(tab) == "2 marks"
}

test "on a phone, a finger slides to a crease, and only cuts if it's lifted" {
  set_time_limit(120s)
  tab = open_by_touch("/#draw", size: (320, 568), is_still: false)
  store_secret(tab, wedge_code)
  tab.tap("Scissors")
  for ending in ["cancel", "escape", "lift"] {
    (from, to) = (easel_pixel(tab, (900, 500)), easel_pixel(tab, (540, 500)))
    tab.finger_down(css(".easel"), from.0, from.1)
    tab.finger_move(css(".easel"), to.0, to.1)
    expect tab.texts(css(".aimed")) == ["At crease 5."] and shown_cuts(tab) == "12:4"
    if ending == "escape" { tab.press_in(css(".easel"), "escape") }
    if ending == "cancel" { tab.cancel_touch() } else { tab.finger_up() }
  }

  tab.tap("Make the cut at crease 5 deeper")
  expect shown_cuts(tab) == "5:3 12:4" and marks(tab) == "2 marks"
  expect not tab.overflows_horizontally(css("main"))
}
