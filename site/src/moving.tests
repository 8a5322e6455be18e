// The game used to be saved in `:local`, and saves.stet moves what it finds there to `:unsent`.
import json
import test_tabs { BrowserTab, css, open_blank_tab }
import ./drawing/camera { Pose }
import ./drawing/portrait { Portrait }
import ./hands { let_visits_pass }
import ./rules/herd { Herd }
import ./rules/pig { Name }
import ./state/portraits { Album }
import ./stored { saved_pig }

with test_tabs

const keys: List<Text> = ["album", "guestbook", "herd"]

fn herd_with(name: Name) -> Text {
  var animals = Herd()
  animals.rename(0, name)
  json.encode(animals)
}

fn tab_with_local_save() -> BrowserTab {
  var album = Album()
  album.add(Portrait(Herd().pigs.values()[0], Pose {}, :meadow))
  tab = open_blank_tab()
  tab.store(:local, "herd", herd_with("Veteran"))
  tab.store(:local, "guestbook", `{"visit":9,"expected":"mayor","signed":["twins"]}`)
  tab.store(:local, "album", json.encode(album))
  tab
}

fn shows_that_game(tab: BrowserTab) -> Bool {
  tab.click("Studio")
  tab.texts(css("#signatures, .roster li:first-child span, #album-size"))
    == ["Guest book: 1 of 14", "Veteran", "1 of 48 portraits"]
}

test "a game that was saved in :local is moved, and goes on" {
  set_time_limit(120s)
  tab = tab_with_local_save()
  tab.visit("/")
  expect shows_that_game(tab)
  expect tab.stored_keys(:unsent) == keys and tab.stored_keys(:local).is_empty()
  let_visits_pass(tab, 1)
  expect saved_pig(tab, "Veteran").age == 4
}

test "with no room to move it, it goes on where it is, and is moved later" {
  set_time_limit(120s)
  tab = tab_with_local_save()
  tab.set_storage_full(true)
  tab.visit("/")
  expect shows_that_game(tab) and tab.stored_keys(:local) == keys
  tab.set_storage_full(false)
  let_visits_pass(tab, 1)
  tab.reload()
  expect saved_pig(tab, "Veteran").age == 4 and tab.stored_keys(:local).is_empty()
}

test "what's saved in :local afterward doesn't replace the game, and isn't erased" {
  set_time_limit(120s)
  tab = tab_with_local_save()
  tab.visit("/")
  tab.store(:local, "herd", herd_with("Straggler"))
  tab.reload()
  expect shows_that_game(tab) and tab.stored(:local, "herd") == herd_with("Straggler")
}
