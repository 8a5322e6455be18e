import json
import test_tabs { BrowserTab, css, open_tab, wait }
import ./drawing/camera { Pose }
import ./drawing/portrait { Portrait }
import ./hands { let_visits_pass, open_after, scrub_until_gone, stroke }
import ./stored { saved_pig }

with test_tabs

const captions = css(".photo > :not(canvas)")
const first_print = css(".wall li:first-child canvas")

fn colors_of_first_print(tab: BrowserTab) -> List<test_tabs.TestColor> {
  wait(100ms)
  box = tab.bounding_box(first_print)
  [0.05, 0.35, 0.45, 0.55].map(
    share => tab.color_at(first_print, box.width * share, box.height * 0.5)
  )
}

test "a portrait records a style, and stays as it was when the animal changes" {
  set_time_limit(120s)
  tab = open_after(["Biscuit", "Top", "Braid"])
  for side in [-1.0, 1.0] { stroke(tab, (0.5, 40.0 * side), (0.5, 70.0 * side)) }
  tab.click("Studio")
  expect tab.texts(css("#collected")) == ["0 of 14 in the album"]
  tab.click("Meadow")
  tab.click("Take portrait")
  expect tab.is_visible("Biscuit’s portrait is in the album. New in the style book: Pigtails.")
  taken = colors_of_first_print(tab)
  expect taken[0].g > taken[0].r and taken[2].r > taken[2].b + 30

  tab.click("Salon")
  tab.click("Trim")
  stroke(tab, (0.35, 0.0), (0.85, 0.0))
  let_visits_pass(tab, 1)
  tab.reload()
  tab.click("Studio")
  expect colors_of_first_print(tab) == taken
  expect tab.texts(captions) == ["Biscuit", "Pigtails"]
  expect tab.texts(css(".collected strong")) == ["Pigtails"]
  expect tab.texts(css("#collected")) == ["1 of 14 in the album"]
}

test "the same picture isn't taken twice, and the newest comes first" {
  set_time_limit(120s)
  tab = open_tab("/")
  tab.click("Studio")
  tab.click("Take portrait")
  expect tab.is_disabled(test_tabs.role(:button, "In the album"))
  tab.type("Tilt", "40")
  tab.click("Take portrait")
  tab.click("Pepper")
  tab.click("Take portrait")
  expect tab.texts(captions)
    == ["Pepper", "Comb-over", "Clementine", "Au naturel", "Clementine", "Au naturel"]
  expect tab.texts(css("#album-size")) == ["3 of 48 portraits"]
}

test "an animal that's hiding won't sit" {
  set_time_limit(120s)
  tab = open_after(["Pepper", "Top"])
  scrub_until_gone(tab)
  tab.click("Studio")
  expect tab.is_visible(
    "Pepper is hiding, and won’t sit for a portrait until after the next visit."
  )
  expect not tab.is_visible("Take portrait")
}

test "a portrait downloads as a picture, and leaves the album only after a yes" {
  set_time_limit(120s)
  tab = open_tab("/")
  tab.click("Studio")
  tab.click("Take portrait")
  tab.click("Pepper")
  tab.click("Take portrait")
  tab.click(first_print)
  tab.click("Download")

  // Chromium encodes the picture in real time, which a wait on the test's clock doesn't cover.
  while tab.is_disabled("Download") { wait(1ms) }
  [file] = tab.downloads() else panic("there should be one download")
  expect file.name == "Pepper.png" and file.body[1..4] == "PNG".bytes
  expect (file.body.be32(16), file.body.be32(20)) == (1920, 1580)

  tab.click("Remove")
  tab.click("Cancel")
  expect tab.count(css(".photo")) == 2
  tab.click("Remove")
  tab.click("Remove it")
  expect tab.texts(captions) == ["Clementine", "Au naturel"]
  expect tab.texts(css("#collected")) == ["0 of 14 in the album"] and not tab.is_visible("Download")
}

test "two tabs' portraits are both kept, and a yes removes only the one that was shown" {
  set_time_limit(120s)
  (one, other) = (open_tab("/"), open_tab("/"))
  for tab in [one, other] { tab.click("Studio") }
  one.click("Take portrait")
  one.click(first_print)
  one.click("Remove")
  other.click("Pepper")
  other.click("Take portrait")
  expect other.count(css(".photo")) == 2
  one.click("Remove it")
  expect other.texts(captions) == ["Pepper", "Comb-over"]
}

test "a full album takes no more until one is removed" {
  set_time_limit(120s)
  tab = open_tab("/")
  old_one = json.encode(Portrait(saved_pig(tab, "Pepper"), Pose {}, :meadow))
  entries = List.filled_by(48, id => `{"portrait":` + old_one + `,"id":` + "{id}" + "}")
  tab.store(:unsent, "album", `{"next_id":48,"entries":[` + entries.join(",") + "]}")
  tab.click("Studio")
  expect tab.is_disabled("The album is full")
  tab.click(first_print)
  tab.click("Remove")
  tab.click("Remove it")
  tab.click("Take portrait")
  expect tab.texts(captions)[0] == "Clementine" and tab.is_visible("48 of 48 portraits")
}
