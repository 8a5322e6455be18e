// The example in README.md, step by step.
import test_tabs { css, open_tab }
import ./hands { stroke }

with test_tabs

test "a first game comes to a signature and a portrait" {
  set_time_limit(120s)
  tab = open_tab("/")
  tab.click("Next visit")
  expect tab.is_visible("The librarian came by")
  tab.click("Carry on")
  expect tab.texts(css(".wish h3")) == ["Pigtails"]

  // A reader presses only roughly where it says. From above, 30 degrees is halfway to the edge.
  (along, around) = each((0.55, 30.0), (0.45, 40.0), (0.7, 25.0))
  for target in ["Biscuit", "Top", "Braid"] { tab.click(target) }
  for side in [-1.0, 1.0] { stroke(tab, (along, around * side), (along, 80.0 * side)) }
  expect tab.is_visible("Biscuit is ready to be seen.")

  tab.click("Next visit")
  expect tab.is_visible("The twins next door admired Biscuit, and signed the guest book.")
  tab.click("Carry on")
  expect tab.texts(css("#signatures")) == ["Guest book: 1 of 14"]

  for target in ["Studio", "Take portrait"] { tab.click(target) }
  expect tab.is_visible("Biscuit’s portrait is in the album. New in the style book: Pigtails.")
}
