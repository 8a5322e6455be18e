import test_tabs { BrowserTab, TestColor, css, open_tab, role }
import ./drawing/chart
import ./hands { open_from_above, saved_pig, stroke }

with test_tabs

const map = role(:img, "Map of the coat")

// Dashes of ink cross the map, so this looks at a few pixels around the place.
fn map_has(tab: BrowserTab, along: F64, around: F64, color: TestColor) -> Bool {
  point = chart.place_of(along, around) * (tab.bounding_box(map).width / chart.size.x)
  [-4.0, -2.0, 0.0, 2.0, 4.0].any(
    shift => tab.color_at(map, point.x + shift, point.y + shift) == color
  )
}

test "the map puts a whorl on its own flank, and follows the comb" {
  set_time_limit(120s)
  (whorl, ridge) =
    (TestColor { r: 36, g: 115, b: 107, a: 255 }, TestColor { r: 240, g: 160, b: 75, a: 255 })
  tab = open_from_above("Pepper")
  expect map_has(tab, 0.52, -58.0, whorl) and not map_has(tab, 0.52, 58.0, whorl)

  tab.click("Biscuit")
  expect not map_has(tab, 0.6, 0.0, ridge)
  stroke(tab, (0.6, 60.0), (0.6, 16.0))
  stroke(tab, (0.6, -60.0), (0.6, -16.0))
  expect map_has(tab, 0.6, 0.0, ridge)
}

test "the card counts whorls, length, mats and braids" {
  set_time_limit(120s)
  tab = open_from_above("Truffle")
  expect tab.is_visible("A boar with 2 whorls")
  tab.click("Braid")
  stroke(tab, (0.6, -30.0), (0.6, -60.0))
  mats = saved_pig(tab, "Truffle").coat.locks.count(lock => lock.tangle >= 50)
  expect mats > 0 and tab.texts(css(".figures dd")) == ["56 of 72 mm", "{mats}", "1"]
}
