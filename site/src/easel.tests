import test_tabs { BrowserTab, css }
import ./drawing { Drawing }
import ./hands {
  copied_code, draw, easel_color, easel_pixel, marks, open_still, open_studio, shown_cuts,
  stored_secret, width,
}
import ./helpers { cut_wedge_code, wedge_code }

with test_tabs

// The tool and the ink whose buttons are pressed.
fn chosen(tab: BrowserTab) -> Text {
  ["Tool", "Ink"]
    .map(group => tab.name_of(css("[aria-label={group}] [aria-pressed=true]")))
    .join(", ")
}

test "the pen keeps a stamp's ink, and an ink only picks the pen if the tool doesn't draw" {
  (first, second, expected) = each(
    ("Fish", "Pen", "Pen, Duck yellow"),
    ("Eraser", "Coral red", "Pen, Coral red"),
    ("Scissors", "Coral red", "Pen, Coral red"),
    ("Seaweed", "Coral red", "Seaweed, Coral red"),
  )
  tab = open_still("/#draw")
  tab.click(first)
  tab.click(second)
  expect chosen(tab) == expected
}

test "a secret can be drawn and tried with the keyboard alone" {
  tab = open_still("/#draw")
  tab.focus("Deep navy")
  for key in ["tab", "left", "space", "right", "right", "space"] { tab.press(key) }
  expect tab.is_enabled("Try it")
  tab.press_in("Try it", "enter")
  expect width(tab) == 32
}

table Arrow | x: F64 | y: F64 {
  left      | -50.0  | 0.0
  right     | 50.0   | 0.0
  up        | 0.0    | -50.0
  down      | 0.0    | 50.0
}

data Turn { brush: Brush, arrows: List<Arrow> }

// The first line gives the eraser something to take.
test "the keys do with each tool what a drag along the same path does" {
  set_time_limit(120s)
  path: List<Arrow> = [:up, :up, :left, :left, :left, :down, :right]
  turns = [
    Turn { brush: :pen, arrows: [:right, :right] },
    Turn {
      brush: each(Brush.all.filter(brush => brush != :scissors)),
      arrows: path[..each(0, path.size)],
    },
  ]
  tab = open_still("/#draw")
  tab.type("What is it?", "Keyed")
  var dragged = Sketch(Drawing.blank()), hand = Vector { x: 1200.0, y: 1000.0 }
  for turn in turns {
    tab.press_in(turn.brush.label, "enter")
    if turn.brush != :eraser { tab.press_in("Coral red", "enter") }
    tab.press_in(css(".easel"), "space")
    dragged.begin(if turn.brush.shape is some(shape) { :draw(shape, :coral) } else { :erase }, hand)
    for arrow in turn.arrows {
      tab.press(arrow.name)
      hand = hand + Vector { x: arrow.x, y: arrow.y }
      dragged.move_to(hand)
    }

    tab.press("space")
    dragged.finish()
    expect stored_secret(tab).drawing == dragged.drawing()
  }
}

test "a line that's being keyed is kept on Tab or a click, and dropped by Escape" {
  (ending, lengths) = each(("tab", "2"), ("click", "2 1"), ("escape", ""))
  tab = open_still("/#draw")
  tab.type("What is it?", "Keyed")
  tab.press_in(css(".easel"), "space")
  tab.press("right")
  if ending == "click" { tab.click(css(".easel")) } else { tab.press(ending) }
  tab.focus("Pen")
  expect stored_secret(tab).drawing.marks.map(mark => "{mark.points.size}").join(" ") == lengths
}

type Hand = keys | mouse

// Draws one line, and goes on to another from (1200, 1000) to (1800, 1000), without finishing it.
fn begin_second_line(hand: Hand) -> BrowserTab {
  tab = open_still("/#draw")
  draw(tab, [(300, 600), (2000, 600)])
  if hand == :keys {
    tab.press("space")
    for _ in 0..12 { tab.press("right") }
  } else {
    point_at(tab, (1200, 1000))
    tab.pointer_down()
    point_at(tab, (1800, 1000))
  }

  tab
}

fn point_at(tab: BrowserTab, point: (Int, Int)) {
  (x, y) = easel_pixel(tab, point)
  tab.point_at(css(".easel"), x, y)
}

// The mouse moves on before it's let go, which mustn't draw any more.
fn let_go(tab: BrowserTab, hand: Hand) {
  if hand == :keys { return }
  point_at(tab, (1800, 1500))
  tab.pointer_up()
}

fn lines_shown(tab: BrowserTab) -> List<Bool> {
  [(1500, 600), (1500, 1000)].map(point => easel_color(tab, point).a > 0)
}

test "Ctrl+Z in the middle of a line takes back just that line, and Redo brings it back" {
  set_time_limit(120s)
  hand = each(Hand.all)
  tab = begin_second_line(hand)
  tab.press("ctrl+z")
  let_go(tab, hand)
  expect lines_shown(tab) == [true, false] and marks(tab) == "1 mark"
  tab.click("Redo")
  expect lines_shown(tab) == [true, true] and marks(tab) == "2 marks" and tab.is_disabled("Redo")
}

test "Ctrl+Shift+Z in the middle of a line keeps it, and Escape drops it for good" {
  set_time_limit(120s)
  (hand, key) = (each(Hand.all), each("ctrl+shift+z", "escape"))
  tab = begin_second_line(hand)
  tab.press(key)
  let_go(tab, hand)
  expect lines_shown(tab) == [true, key != "escape"] and tab.is_disabled("Redo")
  expect marks(tab) == if key == "escape" { "1 mark" } else { "2 marks" }
}

test "Ctrl+Z with the eraser down brings back a line and its cut, and Redo erases both" {
  set_time_limit(120s)
  tab = open_studio(cut_wedge_code)
  tab.click("Eraser")
  point_at(tab, (1675, 900))
  tab.pointer_down()
  tab.press("ctrl+z")
  tab.pointer_up()
  expect marks(tab) == "2 marks" and shown_cuts(tab) == "5:2 12:4 18:3" and tab.is_disabled("Undo")
  tab.click("Redo")
  expect marks(tab) == "1 mark" and shown_cuts(tab) == "5:2 12:4"
  expect copied_code(tab) == "ACABAAAAAAABAAAEAAACD6cITiUUACAFACAMAE"
}

// A second finger can press a button too.
test "a button that's pressed while the mouse is down comes after the line, which isn't lost" {
  set_time_limit(120s)
  button = each("Flip", "Add cover", "Clear", "Make the cut at crease 5 deeper", "Let the page cut")
  tab = open_studio(cut_wedge_code)
  point_at(tab, (1200, 1000))
  tab.pointer_down()
  point_at(tab, (1800, 1000))
  tab.press_in(button, "enter")
  let_go(tab, :mouse)
  tab.click("Undo")
  expect marks(tab) == "3 marks" and shown_cuts(tab) == "5:2 12:4 18:3"
}

// The page cuts the wedge differently once the line in hand is part of it.
test "with a mark in hand, a cut's button changes the cuts that show, but cover keeps the new ones" {
  set_time_limit(120s)
  (button, cuts) = each(
    ("Pen", "6:4 12:4 18:2"),
    ("Add cover", "6:4 12:4 18:2"),
    ("Make the cut at crease 6 deeper", "6:3 12:3 18:4"),
  )
  tab = open_studio(wedge_code)
  tab.type("Pleats", "3")
  point_at(tab, (50, 1000))
  tab.pointer_down()
  point_at(tab, (350, 1000))
  expect shown_cuts(tab) == "6:2 12:3 18:4"
  tab.press_in(button, "enter")
  tab.pointer_up()
  expect shown_cuts(tab) == cuts
}

test "the cursor shows where the keys will draw, and stays on the easel" {
  tab = open_still("/#draw")
  easel = tab.bounding_box(css(".easel"))
  expect not tab.is_visible(css(".cursor"))
  tab.press_in("Deep navy", "tab")
  for _ in 0..22 { tab.press("up") }
  for _ in 0..12 { tab.press("right") }
  cursor = tab.bounding_box(css(".cursor"))
  expect (cursor.x + cursor.width / 2.0).is_near(easel.x + easel.width * 0.75, 1.0)
  expect (cursor.y + cursor.height / 2.0).is_near(easel.y, 1.0)
}
