import test_tabs { BrowserTab, css, role, wait }
import ./hands { let_visits_pass, open_after, stroke }
import ./stored { saved_pig, set_patience }

with test_tabs

// Biscuit has a braid halfway along, and no patience left. The pull that's too much isn't made.
fn expect_blame(label: Str, noun: Str, along: F64) {
  tab = open_after(["Biscuit", "Top"])
  tab.set_frame_rate(2)
  tab.click("Braid")
  stroke(tab, (0.5, 0.0), (0.5, 60.0))
  set_patience(tab, "Biscuit", 0)
  coat = saved_pig(tab, "Biscuit").coat

  tab.click(label)
  stroke(tab, (along, 20.0), (along, 50.0))
  wait(3s)
  expect tab.has_text(role(:alert), "and will remember {noun}.")
  expect saved_pig(tab, "Biscuit").coat == coat

  let_visits_pass(tab, 1)
  expect tab.texts(css(".memory"))
    == ["Walked away from {noun} once. That tool costs 50% more patience for now."]
  expect tab.attribute(css(".tools button:has(.wary)"), "aria-label") == label
}

test "an animal that leaves during combing remembers the comb" {
  set_time_limit(120s)
  expect_blame("Comb", "the comb", 0.75)
}

test "an animal that leaves during a trim remembers the scissors" {
  set_time_limit(120s)
  expect_blame("Trim", "the scissors", 0.75)
}

test "an animal that leaves during braiding remembers the ribbon" {
  set_time_limit(120s)
  expect_blame("Braid", "the ribbon", 0.75)
}

test "an animal that leaves during untying remembers your fingers" {
  set_time_limit(120s)
  expect_blame("Untie", "your fingers", 0.5)
}
