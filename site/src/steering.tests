// A tool works only where the player has aimed it, with a keyboard and a pointer both at hand.
import test_tabs { BrowserTab, css }
import ./hands { open_from_above, point_at_skin, saved_pig, stage }

with test_tabs

fn open_with_scissors() -> BrowserTab {
  tab = open_from_above("Biscuit")
  tab.click("Trim")
  tab.focus(stage)
  tab
}

fn cut_count(tab: BrowserTab) -> Int {
  saved_pig(tab, "Biscuit").coat.locks.count(lock => lock.length == 15)
}

test "a nudge of the mouse doesn't drag scissors that Space has pressed" {
  set_time_limit(120s)
  tab = open_with_scissors()
  for key in ["left", "space", "space"] { tab.press(key) }
  snipped = cut_count(tab)
  expect snipped > 0
  tab.press("space")
  point_at_skin(tab, 0.95, 0.0)
  tab.press("space")
  expect cut_count(tab) == snipped
}

test "Space brings out a hand that isn't showing, and cuts only once it can be seen" {
  set_time_limit(120s)
  tab = open_with_scissors()
  expect not tab.is_visible(css(".ring"))
  tab.press("space")
  expect tab.is_visible(css(".ring")) and tab.is_visible("Patience 135 of 135")
  for key in ["space", "space"] { tab.press(key) }
  expect cut_count(tab) > 0
}
