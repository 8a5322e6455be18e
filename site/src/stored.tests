// How page tests read the herd that a tab has saved, and put another in its place.
import json
import test_tabs { BrowserTab, open_tab }
import ./rules/body { Spot }
import ./rules/herd { Herd }
import ./rules/lock { Braid, Ribbon }
import ./rules/pig { Pig }

// The locks that a stroke along the spine, from 0.5 to 0.75, is sure to reach.
pub const mid_back = body.spots_where(root => 0.55 < root.along < 0.7 and root.around.abs() < 8.0)

pub fn saved_herd(tab: BrowserTab) -> Herd {
  text = tab.stored(:unsent, "herd") else return Herd()
  json.try_decode<Herd>(text) else panic("the saved herd can't be read")
}

pub fn saved_pig(tab: BrowserTab, name: Str) -> Pig {
  saved_herd(tab).pigs.values().first_where(pig => pig.name == name)
    else panic("nobody has that name")
}

pub fn lengths(tab: BrowserTab, name: Str) -> List<Int> {
  saved_pig(tab, name).coat.locks.map(lock => Int(lock.length))
}

// Each length that's found among these locks, once.
pub fn lengths_among(tab: BrowserTab, name: Str, spots: [Spot]) -> List<Int> {
  all = lengths(tab, name)
  Set.of(spots.map(spot => all[spot])).keys()
}

pub fn braids(tab: BrowserTab, name: Str) -> Map<Braid, List<Spot>> {
  saved_pig(tab, name).coat.braids()
}

pub fn braid_sizes(tab: BrowserTab, name: Str) -> List<(Ribbon, Int)> {
  braids(tab, name).map((braid, spots) => (braid.ribbon, Int(spots.size)))
}

// The page hears of it as it would of another tab's save.
pub fn store_herd(tab: BrowserTab, animals: Herd) {
  tab.store(:unsent, "herd", json.encode(animals))
}

// Only the rules can change an animal, so this edits its saved text. Patience is in hundredths.
pub fn set_patience(tab: BrowserTab, name: Str, patience: Int) {
  pig = saved_pig(tab, name)
  was = json.encode(pig)
  now = was.replace("\"patience\":{pig.patience},", "\"patience\":{patience},")
  tab.store(:unsent, "herd", json.encode(saved_herd(tab)).replace(was, now))
  expect saved_pig(tab, name).patience == patience
}

// A tab that has loaded with this text as its saved herd.
pub fn open_save(text: Str) -> BrowserTab {
  tab = open_tab("/")
  tab.store(:unsent, "herd", text)
  tab.reload()
  tab
}
