import test_tabs { css }
import ./drawing { Drawing }
import ./hands { open_still, stored_secret, width }
import ./vector { Vector }

with test_tabs

test "a secret can be drawn and tried with the keyboard alone" {
  tab = open_still("/#draw")
  tab.focus("Deep navy")
  for key in ["tab", "left", "space", "right", "right", "space"] { tab.press(key) }
  expect tab.is_enabled("Try it")
  tab.press_in("Try it", "enter")
  expect width(tab) == 32
}

table Arrow | x: F64 | y: F64 {
  left      | -50.0  | 0.0
  right     | 50.0   | 0.0
  up        | 0.0    | -50.0
  down      | 0.0    | 50.0
}

data Turn { brush: Brush, arrows: List<Arrow> } where arrows.size <= 5
type Turns = List<Turn> where it.size <= 3

test "the keys do with each tool what a drag along the same path does" (turns: Turns) {
  set_time_limit(120s)
  tab = open_still("/#draw")
  tab.type("What is it?", "Keyed")
  var dragged = Sketch(Drawing.blank()), hand = Vector { x: 1200.0, y: 1000.0 }
  for turn in turns {
    tab.press_in(turn.brush.label, "enter")
    if turn.brush != :eraser { tab.press_in("Coral red", "enter") }
    tab.press_in(css(".easel"), "space")
    dragged.begin(if turn.brush.shape is some(shape) { :draw(shape, :coral) } else { :erase }, hand)
    for arrow in turn.arrows {
      tab.press(arrow.name)
      hand = hand + Vector { x: arrow.x, y: arrow.y }
      dragged.move_to(hand)
    }

    tab.press("space")
    dragged.finish()
    expect stored_secret(tab).drawing == dragged.drawing
  }
}
