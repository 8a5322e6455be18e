import json
import test_tabs { BrowserTab, css, open_tab, wait }
import ./hands { rehome }
import ./rules/herd { Herd }
import ./stored { open_save, saved_herd }

with test_tabs

const advice = css(".advice")

fn best_for(tab: BrowserTab, goal: Str) -> List<Text> {
  for target in ["Nursery", goal] { tab.click(target) }
  wait(500ms)
  tab.texts(css("#best-pairs tr:has(.row-link) > *")).chunks(2).map(cells => cells.join(": "))
}

test "the founders are ranked for each goal" {
  set_time_limit(120s)
  tab = open_tab("/")
  expect best_for(tab, "80 mm coat") == [
    "Pepper and Biscuit: 464",
    "Clementine and Biscuit: 376",
    "Clementine and Truffle: 0",
    "Pepper and Truffle: 0",
  ]
  expect best_for(tab, "Five whorls") == [
    "Clementine and Truffle: 19",
    "Clementine and Biscuit: 3",
    "Pepper and Biscuit: 0",
    "Pepper and Truffle: 0",
  ]
  expect best_for(tab, "Permanent mohawk") == [
    "Pepper and Truffle: 173",
    "Clementine and Biscuit: 0",
    "Clementine and Truffle: 0",
    "Pepper and Biscuit: 0",
  ]
  expect not tab.is_visible(advice)
}

test "a row selects its pair, whose figures stay the same with a litter due and after a reload" {
  set_time_limit(120s)
  tab = open_tab("/")
  ranking = best_for(tab, "Permanent mohawk")
  tab.click("Pepper and Truffle")
  expect tab.texts(css(".candidates [aria-pressed=true]")) == ["Pepper", "Truffle"]
  figures = tab.texts(css("#odds strong, .shares strong"))
  expect figures == ["52%", "52%", "50%", "51%", "173", "0", "0"] and saved_herd(tab).litter is none

  tab.click("Pair Pepper and Truffle")
  tab.reload()
  expect best_for(tab, "Permanent mohawk") == ranking and saved_herd(tab).litter is not none
  tab.click("Pepper and Truffle")
  expect tab.texts(css("#odds strong, .shares strong")) == figures
}

test "a full hutch still has its best pairs" {
  set_time_limit(240s)
  var animals = Herd()
  animals.rehome(animals.adopt(:sow, 1) else panic("there's no room"))
  for luck in 0..8 { _ = animals.adopt(:boar, u32(luck)) }
  tab = open_save(json.encode(animals))
  expect best_for(tab, "Five whorls").size == 20 and animals.book.entries.size == 13
  expect tab.is_disabled("Pair Clementine and Biscuit")
}

test "adopting is suggested when every figure is zero, and when there's no pair" {
  set_time_limit(120s)
  tab = open_tab("/")
  rehome(tab, "Biscuit")
  expect best_for(tab, "80 mm coat") == ["Clementine and Truffle: 0", "Pepper and Truffle: 0"]
  expect tab.texts(advice)
    == ["No pair’s imagined pups have a coat that grows to 80 mm or more. Try adopting."]
  rehome(tab, "Truffle")
  expect best_for(tab, "Five whorls").is_empty()
  expect tab.texts(advice)
    == ["There’s no grown sow and boar who aren’t close family. Try adopting."]
}
