import test_tabs { css }
import ./hands { open_still, width }

with test_tabs

test "a secret can be drawn and tried with the keyboard alone" {
  tab = open_still("/#draw")
  tab.focus("Deep navy")
  for key in ["tab", "left", "space", "right", "right", "space"] { tab.press(key) }
  expect tab.is_enabled("Try it")
  tab.press_in("Try it", "enter")
  expect width(tab) == 32
}
