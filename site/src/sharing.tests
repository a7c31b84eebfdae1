import test_tabs { BrowserTab, css }
import ./cloth { Point }
import ./drawing { Drawing, Mark }
import ./hands { open_still, width }

with test_tabs

// Saves a drawing of one pen line, and returns the length of its code.
fn store_line(tab: BrowserTab, point_count: Int) -> Int {
  points = List.filled_by(point_count, i => Point { x: 100 + 4 * i, y: 500 + 40 * (i % 2) })
  var drawing = Drawing.blank()
  expect drawing.add(Mark { shape: :line, ink: :navy, points })
  code = Secret { drawing }.code()
  tab.store(:local, "secret", "\"{code}\"")
  code.size
}

fn warning(tab: BrowserTab) -> Text { tab.texts(css(".long-link")).join("") }

fn warning_for(length: Int) -> Text {
  "This link is {length} characters long. Some chat apps will cut it short, so send it by email."
}

fn copied_length(tab: BrowserTab) -> Int {
  tab.click("Copy a link")
  tab.copied()?.char_count() else panic("nothing was copied")
}

test "a long link gets a warning with its true length, and can still be copied and tried" {
  set_time_limit(120s)
  tab = open_still("/#draw")
  expect store_line(tab, 400) == 1620 and warning(tab) == ""
  expect store_line(tab, 500) == 2020 and warning(tab) == warning_for(copied_length(tab))
  tab.type("What is it?", "A saw 🪚")
  expect warning(tab) == warning_for(copied_length(tab))
  tab.click("Try it")
  expect width(tab) > 24
  tab.back()
  tab.click("Clear")
  expect warning(tab) == ""
}

// The code is well under the limit, and it's the rest of the address that takes the link over.
test "the warning begins when the whole link has 2,001 characters" {
  set_time_limit(120s)
  tab = open_still("/?from=é#draw")
  expect store_line(tab, 400) == 1620
  room = 2000 - copied_length(tab)
  for extra in [0, 1] {
    tab.visit("/?from=é{"x".repeat(room + extra)}#draw")
    expect copied_length(tab) == 2000 + extra
    expect warning(tab) == if extra == 0 { "" } else { warning_for(2001) }
  }
}
