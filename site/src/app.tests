import test_tabs { css, open_tab, wait }
import ./hands { open_after, stage }
import ./stored { braids, saved_pig }

with test_tabs

test "the table shows the chosen animal, in its own color" {
  set_time_limit(120s)
  tab = open_tab("/")
  box = tab.bounding_box(stage)
  wait(100ms)
  ginger = tab.color_at(stage, box.width * 0.45, box.height * 0.5)
  expect ginger.r > 150 and ginger.b < 90
  tab.click("Biscuit")
  wait(100ms)
  expect tab.name_of(stage) == "Biscuit on the grooming table"
  expect tab.color_at(stage, box.width * 0.45, box.height * 0.5).g > ginger.g + 25
}

test "dragging beside the animal turns the table, until the pointer is lifted" {
  set_time_limit(120s)
  tab = open_tab("/")
  tab.click("Right")
  box = tab.bounding_box(stage)
  width = min(box.width, box.height * 900.0 / 640.0)
  tab.point_at(stage, 10.0, 100.0)
  tab.pointer_down()
  tab.point_at(stage, 10.0 + width / 2.0, 100.0)
  tab.pointer_up()
  tab.point_at(stage, 10.0, 100.0)
  expect tab.texts(css(".poses [aria-pressed=true]")) == ["Left"]
}

test "an animal can be braided and trimmed by the keys that the help gives" {
  set_time_limit(120s)
  tab = open_after(["Biscuit", "Top"])
  tab.click("How to play")
  expect tab.texts(css(".shortcuts :is(dt, dd)"))
    == ["Comb", "1", "Trim", "2", "Braid", "3", "Untie", "4"]
  tab.click("Got it")
  tab.focus(stage)
  for key in ["3", "left", "space", "down", "escape"] { tab.press(key) }
  expect braids(tab, "Biscuit").is_empty()
  for key in ["space", "down", "space"] { tab.press(key) }
  expect braids(tab, "Biscuit").size == 1

  for key in ["2", "left", "left", "left", "left", "space", "tab"] { tab.press(key) }
  expect saved_pig(tab, "Biscuit").coat.locks.count(lock => lock.length == 15) > 10
}

test "every room fits a phone" {
  set_time_limit(120s)
  tab = open_tab("/")
  tab.resize(360, 740)
  for name in ["Salon", "Nursery", "Studio", "Stud book"] {
    tab.click(name)
    expect not tab.overflows_horizontally(css("html"))
  }
}

test "clicking about at random breaks nothing" {
  set_time_limit(240s)
  tab = open_tab("/")
  tab.set_frame_rate(2)
  expect tab.run_random_steps(80) succeeds
}
