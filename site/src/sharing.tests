import test_tabs { BrowserTab, css, wait }
import ./hands {
  checking, comes_to_say, copied_code, drag, draw, fair, open_still, open_studio, shown_cuts,
  status, store_secret, unfair, verdict, width,
}
import ./helpers { level_lines, penned, wedge_code }

with test_tabs

test "New doodles goes round from the last set to the first, and Pleats cuts afresh" {
  set_time_limit(120s)
  tab = open_studio("ABAD__AAAAACAAAEAAACD6EshmRMAAAEAAACD6cITiUU")
  expect shown_cuts(tab) == "6:4 12:3 18:4"
  tab.click("New doodles")
  expect copied_code(tab) == "ABADAAAAAAACAAAEAAACD6EshmRMAAAEAAACD6cITiUU"
  expect shown_cuts(tab) == "6:2 12:3 18:4"
  tab.type("Pleats", "6")
  expect shown_cuts(tab) == "4:3 7:2 10:4 13:2 16:2 19:2"
}

test "a name loses the spaces round it, and one that's all spaces isn't used" {
  (name, greeting) = each(("   ", "You found it!"), ("  A wedge  ", "A wedge!"))
  tab = open_studio(wedge_code)
  tab.type("What is it?", name)
  tab.click("Try it")
  drag(tab, 12, 20)
  expect status(tab) == greeting
}

// Saves a drawing of one pen line, and returns the length of its code.
fn store_line(tab: BrowserTab, point_count: Int) -> Int {
  drawing = penned([List.filled_by(point_count, i => (100 + 4 * i, 500 + 40 * (i % 2)))])
  code = Secret { drawing }.code()
  store_secret(tab, code)
  code.size
}

fn warning(tab: BrowserTab) -> Text { tab.texts(css(".long-link")).join("") }

fn warning_for(length: Int) -> Text {
  "This link is {length} characters long. Some chat apps will cut it short, so send it by email."
}

fn copied_length(tab: BrowserTab) -> Int {
  tab.click("Copy a link")
  tab.copied()?.char_count() else panic("nothing was copied")
}

test "a long link gets a warning with its true length, and can still be copied and tried" {
  set_time_limit(120s)
  tab = open_still("/#draw")
  expect store_line(tab, 400) == 1620 and warning(tab) == ""
  expect store_line(tab, 500) == 2020 and warning(tab) == warning_for(copied_length(tab))
  tab.type("What is it?", "A saw 🪚")
  expect warning(tab) == warning_for(copied_length(tab))
  tab.click("Try it")
  expect width(tab) > 24
  tab.back()
  tab.click("Clear")
  expect warning(tab) == ""
}

// The code is well under the limit, and it's the rest of the address that takes the link over.
test "the warning begins when the whole link has 2,001 characters" {
  set_time_limit(120s)
  tab = open_still("/?from=é#draw")
  expect store_line(tab, 400) == 1620
  room = 2000 - copied_length(tab)
  for extra in [0, 1] {
    tab.visit("/?from=é{"x".repeat(room + extra)}#draw")
    expect copied_length(tab) == 2000 + extra
    expect warning(tab) == if extra == 0 { "" } else { warning_for(2001) }
  }
}

// A letter for each of the preview's 32 columns: H if it's marked as hidden, F as a false fit's, or
// B as both. It looks at the hem, which has no print.
fn marked_columns(tab: BrowserTab) -> Text {
  wait(50ms)
  preview = tab.bounding_box(css(".preview canvas"))
  scale = min(preview.width / 3400.0, preview.height / 3160.0)
  List
    .filled_by(32, column => {
      x = preview.width / 2.0 + (F64(column) - 15.5) * 100.0 * scale
      hem = tab.color_at(css(".preview canvas"), x, preview.height / 2.0 + 1015.0 * scale)
      if hem.g >= 245 { "." } else if hem.g >= 225 { "H" } else if hem.b >= 210 { "F" } else { "B" }
    })
    .join("")
}

fn open_level_line() -> BrowserTab {
  tab = open_still("/#draw")
  tab.type("Pleats", "1")
  expect verdict(tab) == ""
  draw(tab, [(50, 1000), (2350, 1000)])
  expect comes_to_say(tab, unfair)
  tab
}

test "the wedge is fair, and there's no verdict without a puzzle" {
  tab = open_studio(wedge_code)
  expect comes_to_say(tab, fair) and not tab.is_visible("Show me")
  tab.click("Clear")
  expect verdict(tab) == ""
}

test "a level line is unfair, and the game agrees about the strip that Show me marks" {
  set_time_limit(120s)
  tab = open_level_line()
  tab.click("Mark the hidden strips")
  expect marked_columns(tab) == "............HHHHHHHH............"
  tab.click("Show me")
  expect marked_columns(tab) == "............HHHHHHHH...FFFFFFFF."
  expect tab.is_enabled("Copy a link")
  tab.click("Try it")
  drag(tab, 23, 31)
  expect status(tab) == "It fits, and every line meets, but a pleat is hiding part of the picture."
}

test "the marks go when the curtain changes, but not when it's named" {
  set_time_limit(120s)
  tab = open_level_line()
  tab.click("Show me")
  tab.type("What is it?", "The sea")
  expect marked_columns(tab).contains("F") and verdict(tab) == unfair
  tab.click("New doodles")
  expect comes_to_say(tab, unfair) and marked_columns(tab) == ".".repeat(32)
  tab.click("Show me")
  draw(tab, [(50, 100), (2350, 900)])
  expect verdict(tab) == checking and not tab.is_visible("Show me")
  expect comes_to_say(tab, fair) and marked_columns(tab) == ".".repeat(32)
}

test "drawing goes on during a check, whose answer is then dropped" {
  tab = open_still("/#draw")
  tab.type("Pleats", "1")
  always(
    () => verdict(tab) != unfair,
    () => {
      draw(tab, [(50, 1000), (2350, 1000)])
      expect verdict(tab) == checking
      draw(tab, [(50, 100), (2350, 900)])
      expect comes_to_say(tab, fair)
    },
  )
}

// Every fold across these lines meets, which gives the search the most to do.
test "there's a verdict on a curtain with all of its ink in level lines" {
  set_time_limit(120s)
  expect comes_to_say(open_studio(Secret { drawing: level_lines(), pleat_count: 6 }.code()), unfair)
}
