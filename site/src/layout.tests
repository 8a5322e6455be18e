import json
import test_tabs { BrowserTab, css, open_tab }
import ./hands { stage }
import ./stored { saved_herd, set_patience }

with test_tabs

test "on a phone, the table stays under the finger when the mood changes during a cut" {
  set_time_limit(120s)
  tab = open_tab("/")
  tab.resize(390, 800)
  set_patience(tab, "Clementine", 8260)
  tab.click("Trim")
  box = tab.bounding_box(stage)
  expect tab.is_visible("Purring")
  tab.finger_down(stage, box.width * 0.4, box.height * 0.45)
  tab.finger_move(stage, box.width * 0.4 + 12.0, box.height * 0.45)
  expect tab.is_visible("Putting up with it")
  expect tab.bounding_box(stage) == box
}

test "no mood moves the table, at any width" {
  set_time_limit(240s)
  tab = open_tab("/")
  widths = [320, 340, 360, 375, 390, 412, 430, 480, 520, 640, 1000, 1280]
  var first = Map<Int, test_tabs.BoundingBox>()
  for patience in [11_000, 6000, 2700, 100] {
    set_patience(tab, "Clementine", patience)
    for width in widths {
      tab.resize(width, 800)
      box = tab.bounding_box(stage)
      expect (width, box) == (width, first.get_or_insert(width, box))
      expect not tab.overflows_horizontally(css(".patience p"))
    }
  }
}

fn open_phone_with(sow: Str, boar: Str) -> BrowserTab {
  tab = open_tab("/")
  tab.resize(360, 740)
  renamed = json.encode(saved_herd(tab)).replace("Clementine", sow).replace("Biscuit", boar)
  tab.store(:unsent, "herd", renamed)
  tab
}

test "the nursery fits a phone when the pair have long names" {
  set_time_limit(120s)
  tab = open_phone_with("Lady Marmalade Floof", "Sir Reginald Fluffin")
  tab.click("Nursery")
  expect not tab.overflows_horizontally(css("html"))
}

test "the widest names that are allowed fit a phone, wherever a name is shown" {
  set_time_limit(240s)
  (sow, boar) = ("W".repeat(20), "M".repeat(20))
  tab = open_phone_with(sow, boar)
  boxes = css("html, dialog, .panel, .wish, .photo, .tile, .alert")
  for target in [
    "Rename", "Cancel", "Find a new home", "Cancel", "Studio", "Take portrait", css(".photo"),
    "Close", "Nursery", "Pair {sow} and {boar}", "Next visit", "Carry on", "Marzipan", "Salon",
    "Marzipan", "See in the stud book", "{sow} (no. 1)",
  ] {
    tab.click(target)
    expect (target, tab.overflows_horizontally(boxes)) == (target, false)
  }
}

test "the ribbons stand clear of the hint, and don't move the table" {
  set_time_limit(120s)
  tab = open_tab("/")
  ring = 4.0
  for width in [320, 390, 700, 1000, 1280] {
    tab.resize(width, 800)
    tab.click("Comb")
    height = tab.bounding_box(stage).height
    tab.click("Braid")
    (swatch, hint) = (tab.bounding_box("red ribbon"), tab.bounding_box(css("#hint")))
    bar = tab.bounding_box(css(".toolbar"))
    expect hint.y - (swatch.y + swatch.height + ring) >= 4.0
    expect hint.y + hint.height <= bar.y + bar.height and tab.bounding_box(stage).height == height
  }
}

test "a phone shows the wished style's name and the tools without scrolling" {
  set_time_limit(120s)
  brief = css("#wish-in-brief")
  tab = open_tab("/")
  expect not tab.is_visible(brief)
  tab.resize(390, 780)
  for wish in ["Tidy center parting", "Pigtails"] {
    expect tab.is_visible(brief) and tab.texts(brief) == ["Wished for: {wish}"]
    for box in [tab.bounding_box(brief), tab.bounding_box(css(".toolbar"))] {
      expect 0.0 < box.y and box.y + box.height <= 780.0
    }

    hands.let_visits_pass(tab, 1)
  }
}

test "a link on the nursery's first screen brings a phone to the best pairs, each time" {
  set_time_limit(120s)
  (link, heading) = (test_tabs.role(:link, "Best pairs"), css("#best-pairs h2"))
  tab = open_tab("/")
  tab.resize(390, 780)
  tab.click("Nursery")
  for _ in 0..2 {
    expect is_on_phone_screen(tab.bounding_box(link))
    expect not is_on_phone_screen(tab.bounding_box(heading))
    tab.click(link)
    test_tabs.wait(1s)
    expect is_on_phone_screen(tab.bounding_box(heading))
    tab.press("tab")
    expect tab.is_focused("Permanent mohawk")
    for room in ["Salon", "Nursery"] { tab.click(room) }
  }
}

test "How to play mentions the haircut, and opens at its top though a phone can't show it all" {
  set_time_limit(120s)
  tab = open_tab("/")
  tab.resize(390, 780)
  tab.click("How to play")
  test_tabs.wait(1s)
  expect tab.has_text(css("#help"), "Give Biscuit this haircut")
  expect is_on_phone_screen(tab.bounding_box(css("#help h2"))) and tab.is_focused("Got it")
}

fn is_on_phone_screen(box: test_tabs.BoundingBox) -> Bool { 0.0 <= box.y <= 780.0 - box.height }
