import json
import test_tabs { BrowserTab, css }
import ./hands { open_entry, stroke }
import ./rules/herd { Herd }
import ./rules/samples
import ./stored { open_save, saved_herd }

with test_tabs

const pups: List<Text> = ["Marzipan (no. 5)", "Bramble (no. 6)", "Tofu (no. 7)"]

// What the page says of each of an animal's whorls.
fn lines_of(tab: BrowserTab, mention: Str) -> List<Text> {
  open_entry(tab, mention)
  tab.texts(css(".whorls button")).map(whorl => {
    tab.press_in(whorl, "enter")
    tab.texts(css("#line button, #origin")).join(" < ")
  })
}

fn herd_with_pups() -> Herd {
  var animals = Herd()
  _ = samples.raise_litter(edit animals, 2, 3, 1)
  animals
}

fn expect_lines_by_flank(tab: BrowserTab, father: Str) {
  for index, pup in pups {
    expect lines_of(tab, pup) == saved_herd(tab).book.entry(4 + index).whorls.map(whorl => {
      (parent, name) = if whorl.around < 0 {
        ("Pepper (no. 3)", "Pepper")
      } else {
        (father, "Truffle")
      }

      "{parent} < {name} brought this whorl to the herd."
    })
  }
}

test "left whorls trace to Pepper and right ones to Truffle, whoever is groomed or rehomed" {
  set_time_limit(240s)
  before = herd_with_pups()
  tab = open_save(json.encode(before))
  expect_lines_by_flank(tab, "Truffle (no. 4)")
  for name in ["Pepper", "Marzipan"] {
    for tool in ["Trim", "Comb"] {
      for target in ["Salon", name, "Top", tool] { tab.click(target) }
      stroke(tab, (0.5, 0.0), (0.6, 0.0))
    }
  }

  hands.rehome(tab, "Truffle")
  tab.reload()
  after = saved_herd(tab)
  expect after.book == before.book and [2, 4].all(id => after.pigs.get(id) != before.pigs.get(id))
  expect_lines_by_flank(tab, "Truffle (no. 4, has left)")
}

test "a line goes through just one of two cousins with look-alike whorls" {
  set_time_limit(120s)
  var animals = samples.herd_with_cousins()
  animals.pair(7, 11, 1)
  _ = animals.rest()
  tab = open_save(json.encode(animals))
  lines = [13, 14, 15].flat_map(id => lines_of(tab, "{animals.name_of(id)} (no. {id + 1})"))
  ending = "Pepper (no. 3) < Pepper brought this whorl to the herd."
  expect Set.of(lines) == Set.of([
    "Olive (no. 8) < Marzipan (no. 5) < {ending}",
    "Hazel (no. 12) < Bramble (no. 6) < {ending}",
  ])
}

test "a whorl can be chosen on the map, and is marked on the map of the parent that gave it" {
  set_time_limit(120s)
  animals = herd_with_pups()
  tab = open_save(json.encode(animals))
  for order, pup in pups {
    open_entry(tab, pup)
    for index, whorl in animals.book.entry(4 + order).whorls {
      tab.click(css("#own-map .pin:nth-of-type({index + 1})"))

      // Each parent's first whorl is in the middle of its body, and its second on the hip.
      expect tab.texts(css(".pin.marked"))
        == ["{index + 1}", "{if whorl.along < 60 { 1 } else { 2 }}"]
    }
  }
}

test "a save from before the stud book has its whorls traced if both parents were still there" {
  set_time_limit(120s)
  tab = open_save(samples.as_v1_save(herd_with_pups()))
  expect_lines_by_flank(tab, "Truffle (no. 4)")
  expect lines_of(tab, "Biscuit (no. 2)") == ["Biscuit brought this whorl to the herd."]
}

test "if the father had already left, he has no map, and no origin is recorded" {
  set_time_limit(120s)
  var animals = herd_with_pups()
  animals.rehome(3)
  tab = open_save(samples.as_v1_save(animals))
  open_entry(tab, "Truffle (no. 4, has left)")
  expect tab.is_visible("No. 4. A boar, who left before this book was kept.")
  expect tab.texts(css("#pups li")) == pups and tab.count(css(".map")) == 0
  for pup in pups {
    lines = lines_of(tab, pup)
    expect not lines.is_empty() and lines.all(line => line == "Origin not recorded")
  }

  expect tab.count(css(".map")) == 1
}
