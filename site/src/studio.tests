import test_tabs { BrowserTab, TestColor, css, open_tab, wait }
import ./drawing { Drawing, Mark }
import ./hands {
  as_stored, drag, draw, easel_color, marks, open_by_touch, open_still, open_studio, status,
  stored_secret, summary, width,
}
import ./helpers { inky, level_lines, penned }

with test_tabs

test "a line appears where it's drawn, in the chosen ink, and can be erased and undone" {
  tab = open_still("/#draw")
  coral = TestColor { r: 0xe5, g: 0x57, b: 0x3f, a: 255 }
  tab.click("Coral red")
  draw(tab, [(300, 600), (2000, 600)])
  expect easel_color(tab, (1200, 600)) == coral and easel_color(tab, (2200, 600)).a == 0
  tab.click("Eraser")
  draw(tab, [(900, 300), (900, 900)])
  expect easel_color(tab, (1200, 600)).a == 0
  tab.press("ctrl+z")
  expect easel_color(tab, (1200, 600)) == coral
}

test "a stamp brings its own ink, and Clear can be undone" {
  tab = open_still("/#draw")
  tab.click("Bubble")
  draw(tab, [(1000, 1000), (1400, 1000)])
  expect easel_color(tab, (600, 1000)) == TestColor { r: 0x3f, g: 0x9f, b: 0xd8, a: 255 }
  tab.click("Clear")
  expect marks(tab) == "0 marks"
  tab.click("Undo")
  expect marks(tab) == "1 mark"
}

test "a line stops where the ink runs out, and the studio says so until that's undone" {
  set_time_limit(120s)
  warning = "The ink has run out. Erase something to get some back."
  tab = open_studio(Secret { drawing: inky(0) }.code())
  draw(tab, [(100, 500), (1800, 500), (1800, 1900)])
  expect stored_secret(tab).drawing.marks[81..] == penned([[(100, 500), (1800, 500)]]).marks
  expect tab.is_visible(warning)
  tab.click("Undo")
  expect stored_secret(tab).drawing == inky(0) and not tab.is_visible(warning)
}

test "the drawing outlasts a reload, and two tabs add to the same one" {
  (tab, other) = (open_still("/#draw"), open_still("/#draw"))
  draw(tab, [(300, 600), (2000, 600)])
  draw(other, [(300, 900), (2000, 900)])
  expect marks(tab) == "2 marks" and tab.is_disabled("Undo")
  tab.reload()
  expect marks(tab) == "2 marks"
}

test "a cleared drawing can still be brought back after another tab renames it" {
  (tab, other) = (open_still("/#draw"), open_still("/#draw"))
  draw(tab, [(300, 600), (2000, 600)])
  tab.click("Clear")
  other.type("What is it?", "A line")
  expect tab.is_enabled("Undo")
  tab.click("Undo")
  expect marks(other) == "1 mark" and other.value("What is it?") == "A line"
}

test "Undo brings back a cleared drawing after a reload, and it outlasts another" {
  set_time_limit(120s)
  tab = open_still("/#draw")
  draw(tab, [(300, 600), (2000, 600)])
  draw(tab, [(300, 900), (2000, 900)])
  before = stored_secret(tab)
  tab.click("Clear")
  tab.reload()
  expect marks(tab) == "0 marks" and tab.is_enabled("Undo") and tab.is_disabled("Try it")
  tab.click("Undo")
  expect marks(tab) == "2 marks" and tab.is_disabled("Undo")
  tab.reload()
  expect marks(tab) == "2 marks" and tab.is_disabled("Undo") and stored_secret(tab) == before
}

test "a cleared drawing is kept for every tab, until one of them draws" {
  set_time_limit(120s)
  change = each(Edit.name, :pleats, :drawing)
  (tab, other) = (open_still("/#draw"), open_still("/#draw"))
  draw(tab, [(300, 600), (2000, 600)])
  draw(tab, [(300, 700), (2000, 700)])
  tab.click("Clear")
  expect marks(other) == "0 marks" and other.is_enabled("Undo")
  make_edit(other, change)
  tab.reload()
  tab.press_in(css(".easel"), "ctrl+z")
  expect marks(other) == if change == :drawing { "1 mark" } else { "2 marks" }
}

test "a Clear that can't be saved leaves the saved drawing as it was" {
  tab = open_still("/#draw")
  draw(tab, [(300, 600), (2000, 600)])
  tab.set_storage_full(true)
  tab.click("Clear")
  expect marks(tab) == "0 marks" and tab.is_disabled("Try it")
  tab.reload()
  expect marks(tab) == "1 mark"
}

type Edit = name | pleats | doodles | drawing

fn make_edit(tab: BrowserTab, change: Edit) {
  match change {
    :name => tab.type("What is it?", "A line")
    :pleats => tab.type("Pleats", "2")
    :doodles => tab.click("New doodles")
    :drawing => draw(tab, [(300, 900), (2000, 900)])
  }
}

test "whatever another tab changes, Undo keeps that, and works unless the other tab drew" {
  set_time_limit(120s)
  change = each(Edit.all)
  (tab, other) = (open_still("/#draw"), open_still("/#draw"))
  draw(tab, [(300, 600), (2000, 600)])
  make_edit(other, change)
  var expected = stored_secret(other)
  if change != :drawing { expected.drawing = Drawing.blank() }
  tab.press("ctrl+z")
  expect stored_secret(tab).code() == expected.code()
}

test "an interrupted touch leaves no mark" {
  tab = open_by_touch("/#draw", is_still: false)
  tab.finger_down(css(".easel"), 50.0, 50.0)
  tab.finger_move(css(".easel"), 250.0, 90.0)
  tab.cancel_touch()
  expect marks(tab) == "0 marks"
  tab.tap(css(".easel"))
  expect marks(tab) == "1 mark"
}

test "there's nothing to share until a line crosses a crease" {
  tab = open_still("/#draw")
  expect summary(tab) == "Your curtain will appear here as you draw." and tab.is_disabled("Try it")
  draw(tab, [(1150, 300), (1150, 1500)])
  expect summary(tab).starts_with("Draw something wider") and tab.is_disabled("Copy a link")
  draw(tab, [(1150, 300), (1250, 300)])
  expect summary(tab)
    == "1 pleat hides 8 of its 32 columns. A wider drawing would have room for more."
  expect tab.is_enabled("Try it") and tab.is_enabled("Copy a link")
}

// The drawing crosses only crease 12, so that's where the strip has to begin.
test "a friend can open the link, and learns the name by solving it" {
  tab = open_still("/#draw")
  draw(tab, [(1150, 300), (1250, 400)])
  tab.type("What is it?", "A very small slide 🛝")
  tab.click("Copy a link")
  expect tab.is_visible("Link copied. Send it to a friend.")
  (_, fragment) = (tab.copied() else "").cut('#')

  friend = open_tab("/#{fragment else ""}", browser: "friend")
  expect width(friend) == 32 and not friend.screen().contains("slide")
  drag(friend, 12, 20)
  expect status(friend) == "A very small slide 🛝!"
  expect friend.count(css(".tile canvas")) == 0
}

test "the preview follows the settings, and Try it plays the same curtain" {
  tab = open_still("/#draw")
  draw(tab, [(100, 300), (2300, 1500)])
  tab.type("Pleats", "6")
  expect summary(tab) == "6 pleats hide 30 of its 54 columns."
  tab.click("Try it")
  expect width(tab) == 54 and status(tab).starts_with("6 pleats will show")
  first_link = tab.address()
  tab.back()
  expect marks(tab) == "1 mark" and tab.is_enabled("Undo")
  tab.click("New doodles")
  tab.click("Try it")
  expect tab.address() != first_link
}

test "the preview marks the hidden strip when it's asked to" {
  tab = open_still("/#draw")
  draw(tab, [(1150, 300), (1250, 400)])
  preview = tab.bounding_box(css(".preview canvas"))
  for is_marked in [false, true] {
    wait(50ms)

    // The strip is in the middle of the cloth, and this spot is on the hem below it.
    hem = tab.color_at(css(".preview canvas"), preview.width * 0.505, preview.height * 0.82)
    expect (hem.b < 230) == is_marked
    tab.click("Mark the hidden strips")
  }
}

test "a secret can still be made and played if the browser can't save it" {
  tab = open_still("/#draw")
  tab.set_storage_full(true)
  draw(tab, [(1150, 300), (1250, 400)])
  tab.click("Try it")
  expect width(tab) == 32
}

test "a drawing that a later version of the page saved isn't written over" {
  later = "{each("AC", "AD")}AEAAAAAAABAAAEAAACEsJYlMJY"
  tab = open_studio(later)
  tab.reload()
  tab.type("Pleats", "6")
  expect tab.stored(:local, "secret.unread") == as_stored(later)
}

test "whatever is saved, the studio opens it, or else says so and sets it aside" (
  at: u8,
  letter: u8,
  change: Edit,
) {
  set_time_limit(120s)
  var bytes = Text("ABAEAAAAAAABAAAEAAACEsJYlMJY").into_bytes()
  bytes[Int(at) % bytes.size] = "_A!B".bytes[letter % 4]
  code = bytes.utf8_lossy()
  tab = open_studio(code)
  is_readable = Secret.from_code(code) is not none
  expect tab.screen().contains("couldn't be read") != is_readable
  expect marks(tab) == if is_readable { "1 mark" } else { "0 marks" }
  make_edit(tab, if change == :doodles and tab.is_disabled("New doodles") { :name } else { change })
  expect tab.stored(:local, "secret.unread") == if is_readable { none } else { as_stored(code) }
}

test "a link that's been cut short says so" {
  tab = open_still("/#secret=ABAEAAAAAAAB")
  expect tab.is_visible("This curtain is torn")
  tab.click("Play another curtain")
  expect width(tab) == 46
}

test "a drag that's left by going back leaves no ink" {
  tab = open_still("/")
  tab.click("Draw your own")
  tab.point_at(css(".easel"), 100.0, 100.0)
  tab.pointer_down()
  expect not tab.is_visible("Draw something big and bold here")
  tab.back()
  tab.pointer_up()
  tab.forward()
  expect tab.is_visible("Draw something big and bold here")
}

// Lines across the whole cloth make the most work for their ink.
test "a link with as much ink as is allowed opens, and can be pleated" {
  set_time_limit(120s)
  tab = open_still("/#secret={Secret { drawing: level_lines(), pleat_count: 6 }.code()}")
  drag(tab, 0, 2)
  expect width(tab) == 52
}
