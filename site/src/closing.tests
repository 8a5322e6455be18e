// The press that closes a dialog is often the first of two.
import test_tabs { BrowserTab, css, wait }
import ./drawing/camera { Point }
import ./drawing/shapes { at }
import ./hands { click_at, middle_of, newest_photo, open_after, open_phone_after, tap_at }
import ./stored { lengths, saved_herd, saved_pig }

with test_tabs

test "a double click on Cut it gives just the portrait's haircut" {
  set_time_limit(120s)
  tab = open_after(["Biscuit", "Left", "Trim", "Studio", "Take portrait"])
  pictured = lengths(tab, "Biscuit")
  hands.let_visits_pass(tab, 1)
  for target in [newest_photo, "Give Biscuit this haircut"] { tab.click(target) }
  button = middle_of(tab, "Cut it")
  click_at(tab, button)
  wait(150ms)
  click_at(tab, button)
  expect tab.is_visible("560 locks were changed. The haircut matches the portrait.")
  expect tab.texts(css("#patience")) == ["Patience 101 of 135"]
  expect lengths(tab, "Biscuit") == pictured

  wait(2s)
  click_at(tab, at(500.0, 400.0))
  expect lengths(tab, "Biscuit").count(it => it == 15) > pictured.count(it => it == 15)
}

test "a double tap on Carry on leaves the coat as a single tap does" {
  set_time_limit(120s)
  once = open_phone_after(["Biscuit", "Trim", "Next visit", "Carry on"], browser: "once")
  tab = open_phone_after(["Biscuit", "Trim", "Next visit"])
  button = middle_of(tab, "Carry on")
  tap_at(tab, button)
  wait(150ms)
  tap_at(tab, button)
  expect tab.texts(css("#patience")) == ["Patience 135 of 135"]
  expect saved_pig(tab, "Biscuit") == saved_pig(once, "Biscuit")
}

test "a double click on Say goodbye doesn't cut the next animal" {
  set_time_limit(120s)
  tab = open_after(["Biscuit", "Left", "Trim", "Find a new home"])
  (before, button) = (saved_pig(tab, "Clementine"), middle_of(tab, "Say goodbye"))
  click_at(tab, button)
  wait(150ms)
  click_at(tab, button)
  expect tab.texts(css("#patience")) == ["Patience 110 of 110"]
  expect saved_pig(tab, "Clementine") == before
}

type Pointer = mouse | finger

fn press(tab: BrowserTab, pointer: Pointer, point: Point) {
  if pointer == :mouse { click_at(tab, point) } else { tap_at(tab, point) }
}

fn drag(tab: BrowserTab, pointer: Pointer, from: Point, by: Point) {
  if pointer == :mouse { return hands.drag_mouse(tab, from, from + by) }
  hands.put_finger(tab, from)
  hands.move_finger(tab, from + by)
  tab.finger_up()
}

// Presses a dialog's button, and says whether a drag that begins near it then changes anything.
fn is_heard(tab: BrowserTab, pointer: Pointer, label: Str, pause: Duration, offset: Point) -> Bool {
  button = middle_of(tab, label)
  press(tab, pointer, button)
  expect tab.count(css("dialog")) == 0
  wait(pause)
  before = (tab.screen(), saved_herd(tab))
  drag(tab, pointer, button + offset, at(-40.0, -20.0))
  (tab.screen(), saved_herd(tab)) != before
}

test "whichever dialog a press closes, and whatever the tool, a second press does nothing" {
  set_time_limit(240s)
  pointer = each(Pointer.mouse, Pointer.finger)
  tab = open_after(["Biscuit", "Left"])
  tab.set_frame_rate(20)
  for tool in ["Comb", "Trim", "Braid", "Untie"] {
    tab.click(tool)
    for (opener, closer) in [
      ("Rename", "Save"),
      ("Find a new home", "Cancel"),
      ("Next visit", "Carry on"),
      ("How to play", "Got it"),
    ] {
      tab.click(opener)
      wait(600ms)

      // This scrolls a long dialog to its button.
      tab.hover(closer)
      was_heard = is_heard(tab, pointer, closer, 480ms, at(-20.0, -21.0))
      expect (tool, closer, was_heard) == (tool, closer, false)
    }
  }
}

test "a press that's later than half a second, or further than 30 pixels, grooms as usual" {
  set_time_limit(120s)
  pointer = each(Pointer.mouse, Pointer.finger)
  tab = open_after(["Biscuit", "Left"])
  for (pause, offset) in [(550ms, at(0.0, 0.0)), (50ms, at(-22.0, -23.0))] {
    tab.click("Rename")
    expect is_heard(tab, pointer, "Cancel", pause, offset)
  }
}

test "a double press beside a dialog closes it, and does nothing to whatever is at that place" {
  set_time_limit(240s)
  pointer = each(Pointer.mouse, Pointer.finger)
  tab = open_after(["Biscuit", "Trim"])
  tab.set_frame_rate(20)
  controls = ["Length to leave", "Top", "Braid", "Truffle", "Studio"]
  for place in [at(370.0, 400.0)] + controls.map(it => middle_of(tab, it)) {
    before = tab.screen()
    tab.click("Rename")
    press(tab, pointer, place + at(20.0, 21.0))
    for _ in 0..2 {
      wait(150ms)
      press(tab, pointer, place)
    }

    expect (place, tab.screen()) == (place, before)
    wait(1s)
    press(tab, pointer, place)
    expect (place, tab.screen()) != (place, before)
  }
}
