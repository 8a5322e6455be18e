import test_tabs { BrowserTab, open_tab }
import ./drawing/shapes { at }
import ./hands { click_at, drag_mouse, open_after, stage, stroke }
import ./rules/body
import ./rules/flow
import ./stored { braid_sizes, braids, lengths, saved_herd, saved_pig, store_herd }

with test_tabs

const too_short = "A braid needs loose hair that’s at least 35 mm long, and not matted."

test "a braid is tied the way that it's pulled, and one beside it takes none of its locks" {
  set_time_limit(120s)
  tab = open_after(["Biscuit", "Top", "Braid"])
  stroke(tab, (0.6, 0.0), (0.6, 60.0))
  [first] = braids(tab, "Biscuit").values() else panic("there should be one braid")
  coat = saved_pig(tab, "Biscuit").coat
  expect first.all(spot => flow.turn_between(coat.locks[spot].heading, 90).abs() < 15)

  tab.click("violet ribbon")
  stroke(tab, (0.66, 0.0), (0.66, -60.0))
  expect braids(tab, "Biscuit").keys().map(braid => braid.ribbon) == [:red, :violet]
  expect braids(tab, "Biscuit").values()[0] == first

  tab.click("Trim")
  stroke(tab, (0.5, 0.0), (0.75, 0.0))
  expect first.all(spot => saved_pig(tab, "Biscuit").coat.locks[spot].length == 56)

  tab.click("Untie")
  stroke(tab, (0.58, 20.0), (0.58, 20.0))
  expect braids(tab, "Biscuit").keys().map(braid => braid.ribbon) == [:violet]
}

test "a click braids hair as it lies" {
  set_time_limit(120s)
  tab = open_after(["Biscuit", "Top", "Braid"])
  headings = saved_pig(tab, "Biscuit").coat.locks.map(lock => lock.heading)
  click_at(tab, at(520.0, 470.0))
  expect braid_sizes(tab, "Biscuit") == [(:red, 32)]
  expect saved_pig(tab, "Biscuit").coat.locks.map(lock => lock.heading) == headings
  expect tab.is_visible("Patience 127 of 135")
}

test "hair that's too short to braid, or has no braid to untie, gets a word and costs nothing" {
  set_time_limit(120s)
  tab = open_after(["Biscuit", "Top", "Braid"])
  stroke(tab, (0.01, 0.0), (0.1, 60.0))
  expect tab.is_visible(too_short)
  tab.click("Untie")
  stroke(tab, (0.6, 0.0), (0.6, 0.0))
  expect tab.is_visible("There’s no braid there.")
  expect tab.is_visible("Patience 135 of 135")
}

test "a braid isn't tied if the touch is canceled, or a second finger changes the animal" {
  set_time_limit(120s)
  tab = test_tabs.open_blank_tab()
  tab.add_touch_screen()
  tab.visit("/")
  tab.click("Biscuit")
  tab.click("Top")
  tab.click("Braid")
  box = tab.bounding_box(stage)
  tab.finger_down(stage, box.width * 0.45, box.height * 0.5)
  tab.cancel_touch()
  expect braids(tab, "Biscuit").is_empty()

  tab.finger_down(stage, box.width * 0.45, box.height * 0.5)
  tab.press_in("Truffle", "enter")
  tab.finger_up()
  expect braids(tab, "Biscuit").is_empty() and braids(tab, "Truffle").is_empty()

  tab.click("Biscuit")
  tab.finger_down(stage, box.width * 0.45, box.height * 0.5)
  tab.finger_up()
  expect braids(tab, "Biscuit").size == 1
}

test "two braids down the spine aren't pigtails" {
  set_time_limit(120s)
  tab = open_after(["Biscuit", "Top", "Braid"])
  stroke(tab, (0.45, 0.0), (0.55, 0.0))
  stroke(tab, (0.7, 0.0), (0.85, 0.0))
  expect braids(tab, "Biscuit").size == 2
    and tab.texts(test_tabs.css("#hairstyle")) == ["Au naturel"]
}

test "the hem of a long coat is braided, unless it has been trimmed" {
  set_time_limit(120s)
  tab = open_tab("/")
  hands.let_visits_pass(tab, 3)
  for target in ["Biscuit", "Left", "Braid"] { tab.click(target) }
  var grown = saved_herd(tab)
  (hem, pull) =
    ([at(790.0, 520.0), at(620.0, 550.0), at(700.0, 550.0), at(760.0, 540.0)], at(40.0, 60.0))
  for place in hem {
    drag_mouse(tab, place, place + pull)
    expect braids(tab, "Biscuit").size == 1
    store_herd(tab, grown)
  }

  drag_mouse(tab, at(700.0, 450.0), at(740.0, 510.0))
  expect braids(tab, "Biscuit").values().map(spots => spots.size) == [25]
    and not tab.is_visible(too_short)

  grown.groom(1, :trim(Set.of(body.spots_where(_ => true)), 15))
  store_herd(tab, grown)
  drag_mouse(tab, at(700.0, 450.0), at(740.0, 510.0))
  expect tab.is_visible(too_short) and saved_herd(tab) == grown
}

test "a braid at the hem is thick and costly, and untying it changes no length" {
  set_time_limit(120s)
  tab = open_tab("/")
  hands.let_visits_pass(tab, 3)
  for target in ["Biscuit", "Left", "Braid"] { tab.click(target) }
  grown = lengths(tab, "Biscuit")
  drag_mouse(tab, at(790.0, 520.0), at(830.0, 580.0))
  expect braid_sizes(tab, "Biscuit") == [(:red, 95)] and tab.is_visible("Patience 100 of 135")

  tab.click("Untie")
  click_at(tab, at(790.0, 490.0))
  expect braids(tab, "Biscuit").is_empty() and lengths(tab, "Biscuit") == grown
  expect tab.is_visible("Patience 86 of 135")
}
