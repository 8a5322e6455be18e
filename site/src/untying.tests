// Untie takes the braid that shows where it's pressed.
import test_tabs { BrowserTab }
import ./drawing/shapes { at }
import ./hands { click_at, drag_mouse, open_after, saved_pig }
import ./rules/lock { Ribbon }

with test_tabs

const no_braid = "There’s no braid there."

fn braids(tab: BrowserTab) -> List<(Ribbon, Int)> {
  saved_pig(tab, "Biscuit").coat.braids().map((braid, spots) => (braid.ribbon, Int(spots.size)))
}

fn open_with_red_pigtail() -> BrowserTab {
  tab = open_after(["Biscuit", "Top", "Braid"])
  drag_mouse(tab, at(520.0, 470.0), at(520.0, 560.0))
  tab
}

test "of two pigtails, the near one is untied" {
  set_time_limit(120s)
  tab = open_with_red_pigtail()
  tab.click("teal ribbon")
  drag_mouse(tab, at(520.0, 325.0), at(520.0, 235.0))
  expect Set.of(braids(tab)) == Set.of([(Ribbon.red, 32), (Ribbon.teal, 33)])
  for target in ["Untie", "Left"] { tab.click(target) }
  click_at(tab, at(595.0, 365.0))
  expect braids(tab) == [(:red, 32)]
  expect tab.is_visible("Patience 114 of 135")
}

test "a pigtail on the far side can't be untied until the table is turned" {
  set_time_limit(120s)
  tab = open_with_red_pigtail()
  for target in ["Untie", "Left"] { tab.click(target) }
  click_at(tab, at(595.0, 340.0))
  expect braids(tab) == [(:red, 32)]
  expect tab.is_visible(no_braid) and tab.is_visible("Patience 127 of 135")
  tab.click("Right")
  click_at(tab, at(517.0, 365.0))
  expect braids(tab).is_empty()
}
