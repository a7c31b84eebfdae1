import test_tabs { css }
import ./drawing { Drawing }
import ./hands { open_still, stored_secret, width }

with test_tabs

test "a secret can be drawn and tried with the keyboard alone" {
  tab = open_still("/#draw")
  tab.focus("Deep navy")
  for key in ["tab", "left", "space", "right", "right", "space"] { tab.press(key) }
  expect tab.is_enabled("Try it")
  tab.press_in("Try it", "enter")
  expect width(tab) == 32
}

table Arrow | x: F64 | y: F64 {
  left      | -50.0  | 0.0
  right     | 50.0   | 0.0
  up        | 0.0    | -50.0
  down      | 0.0    | 50.0
}

data Turn { brush: Brush, arrows: List<Arrow> }

// The first line gives the eraser something to take.
test "the keys do with each tool what a drag along the same path does" {
  set_time_limit(120s)
  path: List<Arrow> = [:up, :up, :left, :left, :left, :down, :right]
  turns = [
    Turn { brush: :pen, arrows: [:right, :right] },
    Turn {
      brush: each(Brush.all.filter(brush => brush != :scissors)),
      arrows: path[..each(0, path.size)],
    },
  ]
  tab = open_still("/#draw")
  tab.type("What is it?", "Keyed")
  var dragged = Sketch(Drawing.blank()), hand = Vector { x: 1200.0, y: 1000.0 }
  for turn in turns {
    tab.press_in(turn.brush.label, "enter")
    if turn.brush != :eraser { tab.press_in("Coral red", "enter") }
    tab.press_in(css(".easel"), "space")
    dragged.begin(if turn.brush.shape is some(shape) { :draw(shape, :coral) } else { :erase }, hand)
    for arrow in turn.arrows {
      tab.press(arrow.name)
      hand = hand + Vector { x: arrow.x, y: arrow.y }
      dragged.move_to(hand)
    }

    tab.press("space")
    dragged.finish()
    expect stored_secret(tab).drawing == dragged.drawing
  }
}

test "a line that's being keyed is kept on Tab or a click, and dropped by Escape" {
  (ending, lengths) = each(("tab", "2"), ("click", "2 1"), ("escape", ""))
  tab = open_still("/#draw")
  tab.type("What is it?", "Keyed")
  tab.press_in(css(".easel"), "space")
  tab.press("right")
  if ending == "click" { tab.click(css(".easel")) } else { tab.press(ending) }
  tab.focus("Pen")
  expect stored_secret(tab).drawing.marks.map(mark => "{mark.points.size}").join(" ") == lengths
}

test "the cursor shows where the keys will draw, and stays on the easel" {
  tab = open_still("/#draw")
  easel = tab.bounding_box(css(".easel"))
  expect not tab.is_visible(css(".cursor"))
  tab.press_in("Deep navy", "tab")
  for _ in 0..22 { tab.press("up") }
  for _ in 0..12 { tab.press("right") }
  cursor = tab.bounding_box(css(".cursor"))
  expect (cursor.x + cursor.width / 2.0).is_near(easel.x + easel.width * 0.75, 1.0)
  expect (cursor.y + cursor.height / 2.0).is_near(easel.y, 1.0)
}
