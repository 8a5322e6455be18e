import test_tabs { BrowserTab, TestColor, css, open_tab, role }
import ./drawing/chart
import ./hands { open_after, rehome, stroke }
import ./stored { saved_pig }

with test_tabs

const map = role(:img, "Map of the coat")

// Dashes of ink cross the map, so this looks at a few pixels around the place.
fn map_has(tab: BrowserTab, along: F64, around: F64, color: TestColor) -> Bool {
  point = chart.place_of(along, around) * (tab.bounding_box(map).width / chart.size.x)
  [-4.0, -2.0, 0.0, 2.0, 4.0].any(
    shift => tab.color_at(map, point.x + shift, point.y + shift) == color
  )
}

test "the map puts a whorl on its own flank, and follows the comb" {
  set_time_limit(120s)
  (whorl, ridge) =
    (TestColor { r: 36, g: 115, b: 107, a: 255 }, TestColor { r: 240, g: 160, b: 75, a: 255 })
  tab = open_after(["Pepper", "Top"])
  expect map_has(tab, 0.52, -58.0, whorl) and not map_has(tab, 0.52, 58.0, whorl)

  tab.click("Biscuit")
  expect not map_has(tab, 0.6, 0.0, ridge)
  stroke(tab, (0.6, 60.0), (0.6, 16.0))
  stroke(tab, (0.6, -60.0), (0.6, -16.0))
  expect map_has(tab, 0.6, 0.0, ridge)
}

test "the card counts whorls, length, mats and braids" {
  set_time_limit(120s)
  tab = open_after(["Truffle", "Top"])
  expect tab.is_visible("A boar with 2 whorls")
  tab.click("Braid")
  stroke(tab, (0.6, -30.0), (0.6, -60.0))
  mats = saved_pig(tab, "Truffle").coat.locks.count(lock => lock.tangle >= 50)
  expect mats > 0 and tab.texts(css(".figures dd")) == ["56 of 72 mm", "{mats}", "1"]
}

const roster = css(".roster span")

test "a new name is trimmed, and a blank or abandoned one isn't kept" {
  set_time_limit(120s)
  tab = open_tab("/")
  tab.click("Rename")
  tab.type(css("input"), "   ")
  expect tab.is_disabled("Save")
  tab.type(css("input"), "Half done")
  tab.press("escape")
  tab.click("Rename")
  expect tab.value(css("input")) == "Clementine"
  tab.type(css("input"), " Señora Floof ")
  tab.click("Save")
  tab.reload()
  expect tab.texts(roster) == ["Señora Floof", "Biscuit", "Pepper", "Truffle"]
}

test "an animal goes to a new home only after a yes, and never while it's expecting" {
  set_time_limit(120s)
  tab = open_tab("/")
  tab.click("Nursery")
  tab.click("Pair Clementine and Biscuit")
  tab.click("Salon")
  tab.click("Find a new home")
  expect tab.is_visible("Clementine is expecting a litter, and has to stay.")

  tab.click("Pepper")
  tab.click("Find a new home")
  tab.click("Cancel")
  expect tab.count(roster) == 4
  tab.click("Find a new home")
  tab.click("Say goodbye")
  expect tab.texts(roster) == ["Clementine", "Biscuit", "Truffle"]
  expect tab.name_of(hands.stage) == "Clementine on the grooming table"
}

test "the last animal stays without a question, and the nursery says who is missing" {
  set_time_limit(120s)
  tab = open_tab("/")
  for name in ["Clementine", "Pepper", "Truffle"] { rehome(tab, name) }
  for target in ["Biscuit", "Find a new home"] { tab.click(target) }
  expect tab.count(css("dialog")) == 0 and tab.texts(roster) == ["Biscuit"]
  expect tab.is_visible("Biscuit is the last of the herd, and has to stay.")
  tab.click("Nursery")
  expect tab.is_visible("There’s no sow in the herd.")
  expect tab.is_visible("A litter takes a sow and a boar. Adopt the one that’s missing.")
}

test "a yes is about the animal that was named, even if another tab has rehomed it meanwhile" {
  set_time_limit(120s)
  (slow, quick) = (open_tab("/"), open_tab("/"))
  for tab in [slow, quick] {
    tab.click("Pepper")
    tab.click("Find a new home")
  }

  quick.click("Say goodbye")
  expect slow.is_visible("Find Pepper a new home?")
  slow.click("Say goodbye")
  expect slow.texts(roster) == ["Clementine", "Biscuit", "Truffle"]
}
