// The press that closes a dialog is often the first of two.
import test_tabs { BrowserTab, css, wait }
import ./drawing/shapes { at }
import ./hands { click_at, middle_of, open_after, open_phone_after, saved_pig, tap_at }

with test_tabs

const photo = css(".wall .photo")

fn lengths(tab: BrowserTab) -> List<Int> {
  saved_pig(tab, "Biscuit").coat.locks.map(lock => Int(lock.length))
}

test "a double click on Cut it gives just the portrait's haircut" {
  set_time_limit(120s)
  tab = open_after(["Biscuit", "Left", "Trim", "Studio", "Take portrait"])
  pictured = lengths(tab)
  hands.let_visits_pass(tab, 1)
  for target in [photo, "Give Biscuit this haircut"] { tab.click(target) }
  button = middle_of(tab, "Cut it")
  click_at(tab, button)
  wait(150ms)
  click_at(tab, button)
  expect tab.is_visible("560 locks were changed. The haircut matches the portrait.")
  expect tab.texts(css("#patience")) == ["Patience 101 of 135"]
  expect lengths(tab) == pictured

  wait(2s)
  click_at(tab, at(500.0, 400.0))
  expect lengths(tab).count(it => it == 15) > pictured.count(it => it == 15)
}

test "a double tap on Carry on leaves the coat as a single tap does" {
  set_time_limit(120s)
  once = open_phone_after(["Biscuit", "Trim", "Next visit", "Carry on"], browser: "once")
  tab = open_phone_after(["Biscuit", "Trim", "Next visit"])
  button = middle_of(tab, "Carry on")
  tap_at(tab, button)
  wait(150ms)
  tap_at(tab, button)
  expect tab.texts(css("#patience")) == ["Patience 135 of 135"]
  expect saved_pig(tab, "Biscuit") == saved_pig(once, "Biscuit")
}

test "a double click on Say goodbye doesn't cut the next animal" {
  set_time_limit(120s)
  tab = open_after(["Biscuit", "Left", "Trim", "Find a new home"])
  (before, button) = (saved_pig(tab, "Clementine"), middle_of(tab, "Say goodbye"))
  click_at(tab, button)
  wait(150ms)
  click_at(tab, button)
  expect tab.texts(css("#patience")) == ["Patience 110 of 110"]
  expect saved_pig(tab, "Clementine") == before
}
