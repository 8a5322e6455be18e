import test_tabs { open_tab, role, wait }

test "each animal is drawn in its own color" with test_tabs {
  tab = open_tab("/")
  wait(100ms)
  ginger = tab.color_at(role(:img, "Clementine"), 140.0, 90.0)
  expect ginger.r > 150 and ginger.b < 90
  black = tab.color_at(role(:img, "Pepper"), 175.0, 130.0)
  expect black.a == 255 and black.r < 90
}
