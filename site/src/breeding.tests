import test_tabs { BrowserTab, css, open_tab }
import ./hands { choose_pair, let_visits_pass, open_after, rename, stroke }
import ./rules/body
import ./stored { saved_herd, saved_pig, store_herd }

with test_tabs

test "a litter arrives at the next visit, with its parents' whorls, and can't be paired yet" {
  set_time_limit(120s)
  tab = open_tab("/")
  choose_pair(tab, "Pepper", "Truffle")
  expect tab.texts(css(".traits"))[0]
    == "A sow with 2 whorls. Its coat grows to 60 mm, and its patience is 75."
  tab.click("Pair Pepper and Truffle")
  expect tab.is_visible("Pepper and Truffle are expecting three pups at the next visit.")
  expect tab.texts(css("#room")) == ["The hutch holds 4 of 12. There’s room for 5 more."]

  tab.click("Next visit")
  expect tab.texts(css(".births li")) == ["Marzipan", "Bramble", "Tofu"]
  tab.click("Carry on")
  parents = saved_pig(tab, "Pepper").genes.whorls + saved_pig(tab, "Truffle").genes.whorls
  expect saved_pig(tab, "Tofu").genes.whorls.all(whorl => parents.any(it => whorl.takes_after(it)))

  choose_pair(tab, "Marzipan", "Truffle")
  expect tab.texts(css(".traits"))[0].starts_with("A sow pup with")
  expect tab.texts(css(".traits"))[0].contains(", born to Pepper and Truffle.")
  expect tab.is_disabled("Pair Marzipan and Truffle")
  expect tab.is_visible("Pups have to grow for two visits before they can be paired.")
  let_visits_pass(tab, 2)
  expect tab.is_visible("These two are close family. Try an adopted partner.")
  tab.click("Biscuit")
  expect tab.is_enabled("Pair Marzipan and Biscuit")
}

fn colors_of_truffles_map(tab: BrowserTab) -> List<test_tabs.TestColor> {
  map = test_tabs.role(:img, "Map of Truffle’s whorls")
  box = tab.bounding_box(map)
  List.filled_by(
    20,
    step => tab.color_at(map, box.width * (0.2 + 0.02 * F64(step)), box.height * 0.58),
  )
}

test "the maps and the odds of a mohawk follow the pair, and not their haircuts" {
  set_time_limit(120s)
  tab = open_after(["Truffle", "Top"])
  choose_pair(tab, "Pepper", "Biscuit")
  expect tab.texts(css("#odds li"))[0] == "0 would have a permanent mohawk"
  tab.click("Truffle")
  odds = tab.texts(css("#odds"))
  expect tab.texts(css("#odds :is(p, li)")) == [
    "Of 1,000 imagined pups of Pepper and Truffle:",
    "173 would have a permanent mohawk",
    "0 would have five whorls or more",
    "0 would have a coat that grows to 80 mm or more",
  ]
  map = colors_of_truffles_map(tab)
  tab.click("Salon")
  stroke(tab, (0.8, 30.0), (0.4, 30.0))
  tab.click("Nursery")
  expect tab.texts(css("#odds")) == odds and colors_of_truffles_map(tab) == map
}

test "adopting stops when the hutch is full" {
  set_time_limit(120s)
  tab = open_tab("/")
  tab.click("Nursery")
  tab.click("Adopt a boar")
  expect tab.is_visible("Marzipan has moved in from the rescue.")
  tab.click("Pair Clementine and Marzipan")
  for _ in 0..4 { tab.click("Adopt a sow") }
  expect tab.texts(css("#room")) == ["The hutch holds 9 of 12. Every place is taken or promised."]
  expect tab.is_disabled("Adopt a sow") and tab.is_disabled("Adopt a boar")
  expect saved_herd(tab).pigs.count((_, pig) => pig.sex == :sow) == 6
}

test "an expecting mother is called by her new name" {
  set_time_limit(120s)
  tab = open_tab("/")
  tab.click("Nursery")
  tab.click("Pair Clementine and Biscuit")
  rename(tab, "Clementine", "Tangerine")
  tab.click("Nursery")
  expect tab.texts(css(".alert"))
    == ["Tangerine and Biscuit are expecting three pups at the next visit."]
}

test "no room shows the old name of either parent, before the birth or after it" {
  set_time_limit(240s)
  tab = open_tab("/")
  tab.click("Nursery")
  tab.click("Pair Clementine and Biscuit")
  parent = each("Clementine", "Biscuit")
  rename(tab, parent, "Interim")
  tab.click("Nursery")
  expect tab.has_text(css(".alert"), "Interim") and not tab.screen().contains(parent)

  let_visits_pass(tab, 1)
  rename(tab, "Interim", "Final")
  for room in ["Salon", "Nursery", "Studio"] {
    tab.click(room)
    tab.click("Marzipan")
    shown = tab.screen()
    expect shown.contains("Final") and not shown.contains("Interim") and not shown.contains(parent)
  }
}

test "each adoption and each litter has its own luck" {
  set_time_limit(240s)
  tab = open_tab("/")
  tab.click("Nursery")
  for _ in 0..2 {
    tab.click("Pair Clementine and Biscuit")
    let_visits_pass(tab, 1)
  }

  for _ in 0..2 { tab.click("Adopt a sow") }
  expect Set.of(saved_herd(tab).pigs.values().map(it => it.genes)).size == 12
}

test "the key says Mat beside a coat, and Will mat beside whorls alone" {
  set_time_limit(120s)
  tab = open_tab("/")
  expect tab.texts(css(".legend li")) == ["Whorl", "Ridge", "Parting", "Mat"]
  tab.click("Nursery")
  expect tab.texts(css(".legend li:last-child")) == ["Will mat", "Will mat"]
}

test "each whorl shows its share of the pups, which a shave doesn't change" {
  set_time_limit(120s)
  tab = open_tab("/")
  choose_pair(tab, "Clementine", "Truffle")
  expect tab.texts(css(".shares dt")) == [
    "Whorl 1: clockwise, on the spine",
    "Whorl 2: counterclockwise, on the right",
    "Whorl 3: counterclockwise, on the left",
    "Whorl 4: clockwise, on the right",
    "Whorl 1: burst, on the right",
    "Whorl 2: clockwise, on the right",
  ]
  shares = tab.texts(css(".shares strong"))
  expect shares == ["51%", "51%", "49%", "51%", "25%", "37%"]

  var shaved = saved_herd(tab)
  shaved.groom(0, :trim(Set.of(body.spots_where(_ => true)), 10))
  store_herd(tab, shaved)
  expect saved_pig(tab, "Clementine").coat.longest() == 10
  expect tab.texts(css(".shares strong")) == shares
}
