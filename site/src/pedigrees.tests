import json
import test_tabs { BrowserTab, css, open_tab }
import ./hands { choose_pair, let_visits_pass, open_entry, rehome, rename }
import ./rules/herd { Herd }
import ./rules/samples { raise_litter }
import ./stored { open_save }

with test_tabs

const names = css("#contents .row-link")
const heading = css("#entry header :is(h2, p, .badge)")
const tree = css("#entry [role=treeitem]")
const pups = css("#pups li")
const first_litter: List<Text> = ["Marzipan (no. 5)", "Bramble (no. 6)", "Tofu (no. 7)"]

test "the book lists the founders, and their pups once they're born" {
  set_time_limit(120s)
  tab = open_tab("/")
  choose_pair(tab, "Pepper", "Truffle")
  tab.click("Pair Pepper and Truffle")
  tab.click("Stud book")
  expect tab.texts(names) == ["Clementine", "Biscuit", "Pepper", "Truffle"]
  expect tab.texts(heading) == ["Clementine", "No. 1. A sow, a founder of the herd."]
  expect tab.texts(css("#entry .muted")) == ["No parents are recorded.", "No pups."]
  expect tab.is_visible("Will mat")

  let_visits_pass(tab, 1)
  expect tab.count(names) == 7
  for parent in ["Pepper (no. 3)", "Truffle (no. 4)"] {
    open_entry(tab, parent)
    expect tab.texts(pups) == first_litter
  }

  tab.click(css("#pups button", text: "Bramble (no. 6)"))
  expect tab.texts(heading) == ["Bramble", "No. 6. A boar, born here."]
}

test "a father who has left keeps his last name and his pups, apart from his namesake" {
  set_time_limit(240s)
  tab = open_tab("/")
  for target in ["Truffle", "Studio", "Take portrait"] { tab.click(target) }
  choose_pair(tab, "Pepper", "Truffle")
  tab.click("Pair Pepper and Truffle")
  rename(tab, "Truffle", "Duke")
  rehome(tab, "Duke")
  let_visits_pass(tab, 1)
  rename(tab, "Biscuit", "Duke")
  tab.click("Tofu")
  expect tab.has_text(css("aside hgroup"), ", born to Pepper and Duke")

  tab.click("See in the stud book")
  expect tab.texts(heading)[0] == "Tofu" and tab.is_focused(css("#entry-name"))
  expect tab.texts(tree) == ["Mother: Pepper (no. 3)", "Father: Duke (no. 4, has left)"]
  expect tab.texts(css("#contents tr:has(.row-link) > *"))[6..12]
    == ["3", "Pepper", "In the herd", "4", "Duke", "Has left"]
  tab.click(css("[role=treeitem]", text: "Father: Duke (no. 4, has left)"))
  expect tab.texts(heading) == ["Duke", "No. 4. A boar, a founder of the herd.", "Has left"]
  expect tab.texts(pups) == first_litter and tab.count(css(".pin")) == 2
  open_entry(tab, "Duke (no. 2)")
  expect tab.count(pups) == 0
  tab.click("Studio")
  expect tab.texts(css(".photo strong")) == ["Truffle"]
}

test "a tree goes through a father who has left, and the keys open its relatives" {
  set_time_limit(120s)
  var animals = Herd()
  son = raise_litter(edit animals, 0, 1, 1)[1]
  _ = raise_litter(edit animals, 2, son, 2)
  animals.rehome(son)
  tab = open_save(json.encode(animals))
  tab.click("Stud book")
  tab.press_in("Crumpet (no. 9)", "enter")
  expect tab.texts(tree) == [
    "Mother: Pepper (no. 3)",
    "Father: Bramble (no. 6, has left)",
    "Mother: Clementine (no. 1)",
    "Father: Biscuit (no. 2)",
  ]
  expect tab.count(css("[role=treeitem][aria-level='2']")) == 2
  tab.focus(css("[role=tree]"))
  for key in ["end", "enter"] { tab.press(key) }
  expect tab.texts(heading)[0] == "Biscuit" and tab.is_focused(css("#entry-name"))
}

test "an adopted animal that has left is in the book" {
  set_time_limit(120s)
  tab = open_tab("/")
  for target in ["Nursery", "Adopt a sow"] { tab.click(target) }
  rehome(tab, "Marzipan")
  open_entry(tab, "Marzipan (no. 5, has left)")
  expect tab.texts(heading) == ["Marzipan", "No. 5. A sow, adopted.", "Has left"]
}
