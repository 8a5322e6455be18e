import test_tabs { BrowserTab, css, open_tab }
import ./hands { let_visits_pass, open_after, point_at_skin, stroke }
import ./rules/body
import ./stored { lengths_among, mid_back, saved_pig }

with test_tabs

const low_flanks = body.spots_where(root => 0.55 < root.along < 0.7 and root.around.abs() > 80.0)

test "the scissors cut to the chosen length, and only growing brings the hair back" {
  set_time_limit(120s)
  tab = open_after(["Biscuit", "Top", "Trim"])
  tab.type("Length to leave", "20")
  expect tab.is_visible("Leave 20 mm")
  stroke(tab, (0.5, 0.0), (0.75, 0.0))
  expect (lengths_among(tab, "Biscuit", mid_back), lengths_among(tab, "Biscuit", low_flanks))
    == ([20], [56])

  tab.type("Length to leave", "50")
  stroke(tab, (0.5, 0.0), (0.75, 0.0))
  tab.reload()
  expect lengths_among(tab, "Biscuit", mid_back) == [20]
  let_visits_pass(tab, 1)
  expect (lengths_among(tab, "Biscuit", mid_back), lengths_among(tab, "Biscuit", low_flanks))
    == ([34], [70])
}

test "a stroke that ends after another tab's cut doesn't bring that hair back" {
  set_time_limit(120s)
  slow = open_after(["Biscuit", "Top"])
  point_at_skin(slow, 0.4, 0.0)
  slow.pointer_down()
  point_at_skin(slow, 0.4, 40.0)

  quick = open_after(["Biscuit", "Top", "Trim"])
  stroke(quick, (0.5, 0.0), (0.75, 0.0))

  point_at_skin(slow, 0.4, 60.0)
  slow.pointer_up()
  expect lengths_among(slow, "Biscuit", mid_back) == [15]
  expect slow.texts(css("#patience")) == quick.texts(css("#patience"))
}

test "nothing else that the page can do brings back cut hair" {
  set_time_limit(120s)
  tab = open_after(["Biscuit", "Top", "Trim"])
  stroke(tab, (0.5, 0.0), (0.75, 0.0))
  cut = saved_pig(tab, "Biscuit").coat
  expect lengths_among(tab, "Biscuit", mid_back) == [15]

  var presses: List<Text> = [
    "Offer parsley", "Rename", "Save", "Studio", "Take portrait", "Nursery", "Adopt a sow",
    "Pair Marzipan and Biscuit", "Salon",
  ]

  for name in ["Clementine", "Pepper", "Truffle"] {
    presses.append([name, "Find a new home", "Say goodbye"])
  }

  for target in presses {
    tab.click(target)
    expect saved_pig(tab, "Biscuit").coat == cut
  }

  expect tab.texts(css(".roster span")) == ["Biscuit", "Marzipan"]
}

test "two tabs draw on one animal's patience, and a cut that comes too late isn't made" {
  set_time_limit(120s)
  slow = open_after(["Biscuit", "Top", "Trim"])
  point_at_skin(slow, 0.5, 0.0)
  slow.pointer_down()
  point_at_skin(slow, 0.75, 0.0)

  quick = open_after(["Biscuit", "Top"])
  hands.scrub_until_gone(quick)
  slow.pointer_up()
  expect slow.is_visible("Gone to hide") and lengths_among(slow, "Biscuit", mid_back) == [56]
  expect saved_pig(slow, "Biscuit").memories.map(it => it.tool) == [:comb]
}
