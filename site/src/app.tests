import test_tabs { open_tab, role }

test "the curtain hangs in front of a tiled wall" with test_tabs {
  tab = open_tab("/")
  wall = tab.color_at(role(:img, "The curtain"), 10.0, 10.0)
  expect wall.a == 255 and wall.g > wall.r
}
