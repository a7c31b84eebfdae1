import test_tabs { BrowserTab, css, role }
import ./levels { Level }
import ./hands { copied_code, drag, draw, hold, open_still, solve_duck, status, width }
import ./helpers { wedge_code }

with test_tabs

test "a newcomer is shown the first pleat, and the next curtain says how many it needs" {
  tab = open_still("/")
  expect status(tab).starts_with("A picture is hiding here. Drag from one dashed crease")
  expect not tab.is_visible("Next curtain")
  solve_duck(tab)
  expect status(tab) == "A rubber duck!"
  tab.click("Next curtain")
  expect tab.address() == "/#2" and width(tab) == 50
  expect status(tab).starts_with("4 pleats will show the picture.")
}

test "a solved curtain is named on its tile, in every tab and after a reload" {
  set_time_limit(120s)
  (tab, other) = (open_still("/"), open_still("/#3"))
  expect tab.is_visible("Curtain 1")
  solve_duck(tab)
  expect other.is_visible("Curtain 1: A rubber duck")
  tab.reload()
  expect tab.count(css(".tile canvas")) == 1
  expect tab.texts(css(".tile[aria-current]")) == ["2"]
}

fn has_kept_the_secret(tab: BrowserTab) -> Bool {
  not tab.screen().contains("duck") and tab.count(css(".tile canvas")) == 0
}

test "nothing is named or recorded while a curtain only fits, or its last pleat is in hand" {
  set_time_limit(120s)
  (tab, other) = (open_still("/"), open_still("/#3"))
  drag(tab, 2, 24)
  expect width(tab) == 24 and has_kept_the_secret(tab) and has_kept_the_secret(other)
  tab.click("Undo")
  drag(tab, 32, 40)
  drag(tab, 18, 26)
  hold(tab, 6, 12)
  expect width(tab) == 24 and has_kept_the_secret(tab) and has_kept_the_secret(other)
  tab.pointer_up()
  expect tab.screen().contains("duck") and other.screen().contains("duck")
}

test "each curtain starts flat, and an address that means nothing opens the first" {
  tab = open_still("/#99")
  drag(tab, 6, 12)
  expect width(tab) == 40
  tab.click("Curtain 7")
  expect width(tab) == 54 and tab.is_disabled("Undo")
}

test "the help opens and closes" {
  tab = open_still("/")
  tab.click("How to play")
  expect tab.has_text(role(:dialog), "Slide a pleat left")
  tab.click("Got it")
  expect tab.count(role(:dialog)) == 0
}

test "the help lists the keys of the screen that it's opened on" {
  address = each("/", "/#draw")
  tab = open_still(address)
  tab.click("How to play")
  expect tab.has_text(role(:dialog), "Put the tool down") == (address == "/#draw")
  expect tab.has_text(role(:dialog), "Let a pleat out") == (address == "/")
}

test "the Hint key works straight after reading about it" {
  tab = open_still("/#2")
  tab.click("How to play")
  tab.click("Got it")
  tab.press("h")
  expect status(tab).contains("dashed crease")
}

test "the Undo key works wherever the focus is, or if nothing has it" {
  set_time_limit(120s)
  (address, canvas) = each(("/#2", ".stage"), ("/#draw", ".easel"))
  tab = open_still(address)
  tab.set_frame_rate(4)
  for control in ["Undo", "Curtain 5", "Draw your own", "How to play", ""] {
    tab.point_at(css(canvas), 300.0, 300.0)
    tab.pointer_down()
    tab.point_at(css(canvas), 400.0, 300.0)
    tab.pointer_up()
    expect tab.is_enabled("Undo")
    if control.is_empty() { tab.click(css("h1")) } else { tab.focus(control) }
    tab.press("ctrl+z")
    expect tab.is_disabled("Undo")
  }
}

test "clicking and typing at random breaks nothing" {
  set_time_limit(120s)
  tab = open_still(each("/", "/#draw"))
  tab.set_frame_rate(4)
  tab.run_random_steps(40)
}

// Going from right to left leaves each strip's place the same as its column.
fn solve(tab: BrowserTab, level: Level) {
  puzzle = level.recipe().puzzle() else panic("it makes no puzzle")
  for pleat in reverse puzzle.solution.pleats { drag(tab, pleat.start, pleat.end()) }
}

test "every curtain can be solved in turn, and the last leads to the studio" {
  set_time_limit(180s)
  tab = open_still("/#3")
  tab.set_frame_rate(4)
  for level in Level.all[2..] + Level.all[..2] {
    solve(tab, level)
    expect status(tab) == "{level.title}!"
    tab.click(if level == :whale { "Hide your own" } else { "Next curtain" })
  }

  expect tab.address() == "/#draw" and tab.count(css(".tile canvas")) == 8
}

test "README.md's example of solving a curtain goes as it says" {
  tab = open_still("/")
  for (from, to, after) in [(6, 12, 40), (12, 20, 32), (18, 26, 24)] {
    if from > 6 { tab.click("Hint") }
    expect status(tab).contains("dashed crease")
    drag(tab, from, to)
    expect width(tab) == after
  }

  expect status(tab) == "A rubber duck!"
}

test "README.md's example of sending one goes as it says" {
  set_time_limit(120s)
  tab = open_still("/")
  tab.click("Draw your own")
  draw(tab, [(250, 300), (2150, 1100)])
  tab.type("Pleats", "1")
  tab.type("What is it?", "A slope")
  for (code, greeting) in [(copied_code(tab), "A slope!"), (wedge_code, "You found it!")] {
    friend = open_still("/#secret={code}")
    friend.click("Hint")
    drag(friend, 12, 20)
    expect status(friend) == greeting
  }
}
