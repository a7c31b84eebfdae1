import test_tabs { BrowserTab }
import ./hands { as_stored, drag, hold, open_still, status, store_secret, width }
import ./helpers { mark_of, penned }
import ./secret { Secret }

with test_tabs

// This has the same width and strips as curtain 1.
const slide = "/#secret=ABADAHAFBTBsBpBkBlAAABAAAAAAACBkEsj8Xc"

fn width_after_reload(tab: BrowserTab) -> Int {
  tab.reload()
  width(tab)
}

fn is_hinting(tab: BrowserTab) -> Bool { status(tab).contains("dashed crease") }

test "a curtain reopens with its pleats until it's solved, and then reopens flat" {
  set_time_limit(120s)
  tab = open_still("/")
  drag(tab, 6, 12)
  drag(tab, 12, 20)
  tab.click("Hint")
  expect is_hinting(tab)
  tab.click("Curtain 2")
  expect width(tab) == 50
  tab.click("Curtain 1")
  expect width(tab) == 32
  expect width_after_reload(tab) == 32 and tab.is_disabled("Undo") and not is_hinting(tab)
  drag(tab, 18, 26)
  expect status(tab) == "A rubber duck!"
  expect width_after_reload(tab) == 46 and not is_hinting(tab)
  expect tab.is_visible("Curtain 1: A rubber duck")
}

test "a pleat that's in hand isn't kept, and a newcomer who shakes out gets the hint again" {
  set_time_limit(120s)
  tab = open_still("/")
  drag(tab, 6, 12)
  hold(tab, 12, 20)
  expect width(tab) == 32
  expect width_after_reload(tab) == 40
  tab.pointer_up()
  tab.click("Shake out")
  expect width_after_reload(tab) == 46 and is_hinting(tab)
}

test "each kind of change is kept" {
  set_time_limit(120s)
  (keys, expected) = each(
    ("ctrl+z", "[]"),
    ("backspace", "[]"),
    ("backspace ctrl+z", "[25-26]"),
    ("shift+left", "[24-25]"),
    ("space right escape", "[25-26]"),
  )
  tab = open_still("/#2")
  for key in "space right space {keys}".words() { tab.press(key) }
  stored = tab.stored(:local, "pleats/level/whale") else panic("nothing is kept")
  pleats = json.decode<Kept>(stored).pleats.map(pleat => "{pleat.start}-{pleat.end() - 1}")
  expect "[{pleats.join(" ")}]" == expected
}

test "two tabs keep the pleats of two curtains" {
  set_time_limit(120s)
  (first, second) = (open_still("/#1"), open_still("/#2"))
  drag(first, 6, 12)
  drag(second, 0, 2)
  expect width_after_reload(first) == 40 and width_after_reload(second) == 48
}

test "two tabs on one curtain each have their own cloth, and the later move is kept" {
  set_time_limit(120s)
  (first, second) = (open_still("/#1"), open_still("/#1"))
  drag(first, 6, 12)
  expect width(second) == 46
  drag(second, 0, 2)
  expect width(first) == 40

  // None of these is a move.
  first.click("Hint")
  drag(first, 20, 20)
  first.click("Curtain 2")
  first.back()
  expect width(first) == 44 and width_after_reload(second) == 44
}

test "curtains with the same strips never have each other's pleats" {
  set_time_limit(120s)
  renamed = slide.replace("BT", "BG")
  tab = open_still("/#1")
  for i, address in ["/#1", slide, renamed] {
    tab.visit(address)
    expect width(tab) == 46
    drag(tab, 0, 2 + 2 * i)
  }

  for address, expected in Map.of([("/#1", 44), (slide, 42), (renamed, 40)], it => it) {
    tab.visit(address)
    expect width(tab) == expected
  }
}

// If the first of these stops opening, players will lose what's kept today.
test "kept pleats that can't be used are dropped, and nothing else is touched" {
  set_time_limit(120s)
  tab = open_still("/#2")
  drag(tab, 0, 2)
  tab.visit("/#1")
  others = [("progress", `{"solved":["owl"]}`), ("secret", `"ABAEAAAAAAABAAAEAAACEsJYlMJY"`)]
  for (key, text) in others { tab.store(:local, key, text) }
  for (text, expected) in [
    (`{"pleats":[{"start":6,"depth":3},{"start":44,"depth":1}]}`, 38),
    (`{"pleats":[{"start":6,"dep`, 46),
    (`{"pleats":[{"start":6,"depth":3},{"start":20,"depth":0}]}`, 46),
    (`{"pleats":[{"start":6,"depth":3},{"start":-2,"depth":1}]}`, 46),
    (`{"pleats":[{"start":6,"depth":3},{"start":11,"depth":1}]}`, 46),
    (`{"pleats":[{"start":6,"depth":3},{"start":45,"depth":1}]}`, 46),
    (`{"pleats":[{"start":9007199254740991,"depth":9007199254740991}]}`, 46),
    (`{"pleats":[{"start":72057594037927936,"depth":72057594037927936}]}`, 46),
    (`{"pleats":[{"start":6,"depth":3},{"start":18,"depth":4},{"start":32,"depth":4}]}`, 46),
  ] {
    tab.store(:local, "pleats/level/duck", text)
    expect width_after_reload(tab) == expected
  }

  drag(tab, 0, 2)
  expect width_after_reload(tab) == 44
  for (key, text) in others { expect tab.stored(:local, key) == text }
  tab.click("Curtain 2")
  expect width(tab) == 48
}

test "if the browser can't save, play goes on quietly, and older pleats don't come back" {
  set_time_limit(120s)
  tab = open_still("/#1")
  drag(tab, 6, 12)
  tab.set_storage_full(true)
  drag(tab, 12, 20)
  expect width(tab) == 32 and tab.is_enabled("Undo") and not tab.screen().contains("save")
  expect width_after_reload(tab) == 46
}

// These differ only in their names, and each is 32 wide.
fn numbered_code(number: Int) -> Text {
  secret = Secret.from_code("ABADAHAAAAABAAAAAAACR-EsTiGQ") else panic("it's torn")
  Secret { ..secret, title: "{number}" }.code()
}

fn open_link(tab: BrowserTab, number: Int) { tab.visit("/#secret={numbered_code(number)}") }

fn pleat_link(tab: BrowserTab, number: Int) {
  open_link(tab, number)
  drag(tab, 0, 2)
}

fn widths_of_links(tab: BrowserTab, count: Int) -> List<Int> {
  List.filled_by(count, number => {
    open_link(tab, number)
    width(tab)
  })
}

test "an eleventh link takes the place of the first, and never of one of the eight curtains" {
  set_time_limit(120s)
  tab = open_still("/#1")
  drag(tab, 0, 2)
  for number in 0..11 { pleat_link(tab, number) }
  tab.reload()
  expect widths_of_links(tab, 11) == [32, 30, 30, 30, 30, 30, 30, 30, 30, 30, 30]
  tab.click("Curtain 1")
  expect width(tab) == 44
}

test "a link is made recent by any change, in any tab, and not by a visit" {
  set_time_limit(120s)
  (tab, other) = (open_still("/#1"), open_still("/#2"))
  for number in 0..10 { pleat_link(tab, number) }
  pleat_link(other, 0)
  open_link(tab, 1)
  tab.click("Shake out")
  open_link(tab, 2)
  pleat_link(tab, 10)
  pleat_link(other, 11)
  other.click("Curtain 2")
  drag(other, 0, 2)
  expect widths_of_links(tab, 12) == [28, 32, 32, 32, 30, 30, 30, 30, 30, 30, 30, 30]
}

test "a link that can't be read is the first to go, and no saved turn stops a move being kept" {
  set_time_limit(120s)
  highest = each(20, 9007199254740991, Int.max_value())
  tab = open_still("/#1")
  for number in 0..10 {
    kept = Kept {
      pleats: [Pleat { start: 0, depth: 1 }],
      turn: if number == 9 { highest } else { number },
    }

    text: Text = if number == 5 { "torn" } else { json.encode(kept) }
    tab.store(:local, "pleats/link/{numbered_code(number)}", text)
  }

  pleat_link(tab, 10)
  expect widths_of_links(tab, 11) == [30, 30, 30, 30, 30, 32, 30, 30, 30, 30, 30]
  expect tab.stored(:local, "pleats/link/{numbered_code(5)}") is none
}

test "drags that are under way in three tabs at once are kept in the order that they end" {
  set_time_limit(120s)
  tabs = ["/#1", "/#1", "/#2"].map(address => open_still(address))
  for i, tab in tabs { hold(tab, 0, 2 + 2 * i) }
  for tab in reverse tabs { tab.pointer_up() }
  expect tabs.map(tab => width(tab)) == [44, 42, 44]
  expect tabs.map(tab => width_after_reload(tab)) == [44, 44, 44]
}

// A dot takes the least ink for its place in a link.
test "ten of the longest links are kept, beside the longest drawing" {
  set_time_limit(120s)
  var drawing = penned([[(1190, 50), (1210, 50)]])
  while drawing.add(mark_of(:line, :navy, [(50, 50)])) {}
  codes = List.filled_by(11, seed => Secret { drawing, seed }.code())
  expect codes[0].size > 79000

  tab = open_still("/#1")
  store_secret(tab, codes[0])
  for turn, code in codes[..10] {
    tab.store(:local, "pleats/link/{code}", json.encode(Kept { pleats: [], turn }))
  }

  tab.visit("/#secret={codes[10]}")
  drag(tab, 0, 2)
  expect width_after_reload(tab) == 30
  expect codes.count(code => tab.stored(:local, "pleats/link/{code}") is not none) == 10

  tab.click("Draw your own")
  tab.click("Clear")
  tab.reload()
  tab.click("Undo")
  expect tab.stored(:local, "secret") == as_stored(codes[0])
    and tab.screen().contains("This link is 80")
}
