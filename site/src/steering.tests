// A tool works only where the player has aimed it, with a keyboard and a pointer both at hand.
import test_tabs { BrowserTab, css }
import ./drawing/shapes { at }
import ./hands {
  middle_of, move_finger, move_mouse, open_after, open_phone_after, point_at_skin, put_finger,
  stage,
}
import ./rules/body
import ./rules/founders
import ./rules/pig { Pig }
import ./stored { saved_pig }

with test_tabs

fn open_with_scissors() -> BrowserTab {
  tab = open_after(["Biscuit", "Top", "Trim"])
  tab.focus(stage)
  tab
}

// How many of Biscuit's locks are shorter than in a new game, where some are already short.
fn cut_count(tab: BrowserTab) -> Int {
  (was, now) = (founders.founders()[1].coat, saved_pig(tab, "Biscuit").coat)
  body.spots_where(_ => true).count(spot => now.locks[spot].length < was.locks[spot].length)
}

test "a nudge of the mouse doesn't drag scissors that Space has pressed" {
  set_time_limit(120s)
  tab = open_with_scissors()
  for key in ["left", "space", "space"] { tab.press(key) }
  snipped = cut_count(tab)
  expect snipped > 0
  tab.press("space")
  point_at_skin(tab, 0.95, 0.0)
  tab.press("space")
  expect cut_count(tab) == snipped
}

test "Space brings out a hand that isn't showing, and cuts only once it can be seen" {
  set_time_limit(120s)
  tab = open_with_scissors()
  expect not tab.is_visible(css(".ring"))
  tab.press("space")
  expect tab.is_visible(css(".ring")) and tab.is_visible("Patience 135 of 135")
  for key in ["space", "space"] { tab.press(key) }
  expect cut_count(tab) > 0
}

type Holder = keys | mouse

// The same short stroke each time. Whoever isn't making it may meddle after each step.
fn stroke_by(holder: Holder, tool: Str, is_meddled_with: Bool) -> Pig {
  tab = open_after(["Biscuit", "Top"], browser: if is_meddled_with { "meddled" } else { "alone" })
  tab.click(tool)
  tab.focus(stage)
  point_at_skin(tab, 0.5, 0.0)
  if holder == :keys { tab.press("space") } else { tab.pointer_down() }
  for along in [0.55, 0.6] {
    if holder == :keys { tab.press("left") } else { point_at_skin(tab, along, 0.0) }
    if not is_meddled_with { continue }
    match holder {
      :keys => point_at_skin(tab, along, 70.0)
      :mouse => for key in ["down", "down", "space"] { tab.press(key) }
    }
  }

  if holder == :keys { tab.press("space") } else { tab.pointer_up() }
  saved_pig(tab, "Biscuit")
}

test "a stroke is made by whichever began it, the keys or the mouse, whatever the other does" {
  set_time_limit(240s)
  (holder, tool) = (each(Holder.keys, Holder.mouse), each("Comb", "Trim", "Braid"))
  alone = stroke_by(holder, tool, false)
  expect alone.patience < alone.full_patience()
  is_same = stroke_by(holder, tool, true) == alone
  expect is_same
}

test "a click takes over from the keys, and keeps what they had cut" {
  set_time_limit(120s)
  tab = open_with_scissors()
  for key in ["left", "space"] { tab.press(key) }
  point_at_skin(tab, 0.85, 0.0)
  tab.pointer_down()
  by_keys = cut_count(tab)
  tab.pointer_up()
  expect 0 < by_keys < cut_count(tab)
}

test "a pinch cuts nothing, though its first finger would by itself" {
  set_time_limit(120s)
  tab = open_phone_after(["Biscuit", "Trim"])
  (middle, step) = (middle_of(tab, stage), at(20.0, 0.0))
  put_finger(tab, middle - step)
  test_tabs.wait(60ms)
  put_finger(tab, middle + step, finger: 2)
  move_finger(tab, middle - step * 5.0)
  move_finger(tab, middle + step * 5.0, finger: 2)
  for finger in [1, 2] { tab.finger_up(finger: finger) }
  expect cut_count(tab) == 0
  expect tab.is_visible("Patience 135 of 135")

  hands.tap_at(tab, middle - step)
  expect cut_count(tab) == 27

  alone = open_phone_after(["Biscuit", "Trim"], browser: "alone")
  put_finger(alone, middle - step)
  move_finger(alone, middle - step * 5.0)
  alone.finger_up()
  expect cut_count(alone) == 83
}

test "turning the wheel during a press cuts no more than a click" {
  set_time_limit(120s)
  tab = open_after(["Biscuit", "Trim"])
  tab.resize(900, 700)
  top = tab.bounding_box(stage).y
  move_mouse(tab, at(420.0, 500.0))
  tab.pointer_down()
  tab.scroll_by(stage, 0.0, 100.0)
  expect tab.bounding_box(stage).y == top - 100.0
  move_mouse(tab, at(421.0, 500.0))
  tab.pointer_up()
  expect cut_count(tab) == 26
}

test "with any tool, scrolling at the end of a stroke adds nothing to it" {
  set_time_limit(240s)
  tool = each("Comb", "Trim", "Braid")
  [still, scrolled] = [0.0, 100.0].map(distance => {
    tab = open_after(["Biscuit", "Left", tool], browser: "by {distance}")
    tab.resize(900, 700)
    move_mouse(tab, at(500.0, 450.0))
    tab.pointer_down()
    move_mouse(tab, at(560.0, 450.0))
    if distance > 0.0 { tab.scroll_by(stage, 0.0, distance) }
    move_mouse(tab, at(561.0, 450.0))
    tab.pointer_up()
    saved_pig(tab, "Biscuit")
  }) else panic("there are two games")

  is_same = scrolled == still
  expect is_same and still.patience < still.full_patience()
}

test "after a second finger, not even the keys groom until every finger is lifted" {
  set_time_limit(120s)
  tab = open_after(["Biscuit", "Left", "Trim"])
  for finger in [1, 2] {
    put_finger(tab, at(400.0 + 100.0 * F64(finger), 400.0), finger: finger)
  }

  tab.finger_up(finger: 2)
  for key in ["space", "space"] { tab.press_in(stage, key) }
  tab.finger_up()
  expect cut_count(tab) == 0
  for key in ["left", "space", "space"] { tab.press_in(stage, key) }
  expect cut_count(tab) > 0
}

test "a tool's key or Escape ends a mouse's stroke, and the rest of the drag does nothing" {
  set_time_limit(120s)
  (key, tool) = each(("1", "Comb"), ("escape", "Trim"))
  tab = open_after(["Biscuit", "Left", "Trim"])
  headings = saved_pig(tab, "Biscuit").coat.locks.map(lock => lock.heading)
  move_mouse(tab, at(500.0, 400.0))
  tab.pointer_down()
  tab.press(key)
  move_mouse(tab, at(700.0, 400.0))
  tab.pointer_up()
  expect cut_count(tab) == 18 and tab.is_visible("Patience 134 of 135")
  expect saved_pig(tab, "Biscuit").coat.locks.map(lock => lock.heading) == headings
  expect tab.texts(css(".tools [aria-pressed=true]")) == [tool]
}

test "a finger goes on turning the table when a second lands on the animal" {
  set_time_limit(120s)
  tab = test_tabs.open_blank_tab()
  tab.add_touch_screen()
  tab.visit("/")
  for target in ["Biscuit", "Right", "Trim"] { tab.tap(target) }
  put_finger(tab, at(200.0, 220.0))
  move_finger(tab, at(260.0, 220.0))
  put_finger(tab, at(550.0, 400.0), finger: 2)
  move_finger(tab, at(583.0, 220.0))
  move_finger(tab, at(600.0, 400.0), finger: 2)
  for finger in [1, 2] { tab.finger_up(finger: finger) }
  expect tab.texts(css(".poses [aria-pressed=true]")) == ["Left"]
  expect cut_count(tab) == 0 and tab.is_visible("Patience 135 of 135")
}
