import test_tabs { BrowserTab, css, role, wait }
import ./hands { let_visits_pass, open_after, point_at_skin, scrub_until_gone, stage, stroke }
import ./rules/body
import ./rules/flow
import ./stored { saved_pig, set_patience }

with test_tabs

const right_of_spine =
  body.spots_where(root => 0.58 < root.along < 0.62 and 8.0 < root.around < 30.0)

test "combing toward the right flank turns that hair right, costs patience and is saved" {
  set_time_limit(120s)
  tab = open_after(["Biscuit", "Top"])
  expect tab.texts(css("#patience")) == ["Patience 135 of 135"]
  stroke(tab, (0.6, -10.0), (0.6, 55.0))
  tab.reload()
  tab.click("Biscuit")
  biscuit = saved_pig(tab, "Biscuit")
  expect right_of_spine.size > 2
  expect right_of_spine.all(
    spot => flow.turn_between(biscuit.coat.locks[spot].heading, 90).abs() < 15
  )
  expect 13_000 < biscuit.patience < 13_400
  expect tab.texts(css("#patience")) == ["Patience {(biscuit.patience + 99) / 100} of 135"]
}

test "moving without pressing combs nothing" {
  set_time_limit(120s)
  tab = open_after(["Biscuit", "Top"])
  stroke(tab, (0.6, -10.0), (0.6, 55.0))
  before = tab.texts(css("#patience"))
  point_at_skin(tab, 0.3, 0.0)
  expect tab.texts(css("#patience")) == before and tab.count(css(".ring")) == 1
}

test "a reload in the middle of a stroke doesn't undo it" {
  set_time_limit(120s)
  tab = open_after(["Biscuit", "Top"])
  point_at_skin(tab, 0.6, -10.0)
  tab.pointer_down()
  point_at_skin(tab, 0.6, 55.0)
  tab.reload()
  expect saved_pig(tab, "Biscuit").patience < 13_500
}

test "an animal that's pulled too much leaves the table, and comes back wary of the comb" {
  set_time_limit(120s)
  tab = open_after(["Pepper", "Top"])
  tab.set_frame_rate(5)
  scrub_until_gone(tab)
  wait(2s)
  expect tab.has_text(
    role(:alert),
    "Pepper is hiding until after the next visit, and will remember the comb.",
  )
  box = tab.bounding_box(stage)
  expect tab.color_at(stage, box.width / 2.0, box.height / 2.0)
    == test_tabs.TestColor { r: 93, g: 156, b: 148, a: 255 }
  expect tab.is_disabled("Offer parsley")

  gone = saved_pig(tab, "Pepper")
  stroke(tab, (0.6, -10.0), (0.6, 55.0))
  expect saved_pig(tab, "Pepper") == gone

  let_visits_pass(tab, 1)
  expect tab.texts(css("#patience")) == ["Patience 75 of 75"] and not tab.is_visible(role(:alert))
  expect tab.texts(css(".memory"))
    == ["Walked away from the comb once. That tool costs 50% more patience for now."]
  let_visits_pass(tab, 3)
  expect tab.texts(css(".memory"))
    == ["Walked away from the comb once. Forgiven, but not forgotten."]
}

test "parsley gives back patience, once" {
  set_time_limit(120s)
  tab = open_after(["Biscuit", "Top"])
  expect tab.is_disabled("Offer parsley")
  stroke(tab, (0.8, 0.0), (0.4, 0.0))
  tab.click("Offer parsley")
  expect tab.texts(css("#patience")) == ["Patience 135 of 135"]
  stroke(tab, (0.4, 0.0), (0.8, 0.0))
  expect tab.is_disabled("Parsley eaten")
}

fn colors_across(tab: BrowserTab) -> List<test_tabs.TestColor> {
  box = tab.bounding_box(stage)
  List.filled_by(60, index => {
    across = 0.25 + 0.05 * F64(index % 10)
    tab.color_at(stage, box.width * across, box.height * (0.36 + 0.07 * F64(index / 10)))
  })
}

test "repainting just what a stroke changed gives the same picture as painting it all" {
  set_time_limit(120s)
  tab = open_after(["Clementine", "Top"])
  before = colors_across(tab)
  stroke(tab, (0.75, -20.0), (0.45, 30.0))
  patched = colors_across(tab)
  tab.click("Left")
  tab.click("Top")
  expect patched != before
  expect colors_across(tab) == patched
}

test "a dozen strokes make a parting, or a mohawk, and the stage names it" {
  set_time_limit(120s)
  tab = open_after(["Biscuit", "Top"])
  expect tab.texts(css("#hairstyle")) == ["Au naturel"]
  for (from, to, style) in [(14.0, 60.0, "Tidy center parting"), (60.0, 14.0, "Mohawk")] {
    for step in 0..6 {
      along = 0.4 + 0.08 * F64(step)
      for side in [-1.0, 1.0] { stroke(tab, (along, from * side), (along, to * side)) }
    }

    expect tab.texts(css("#hairstyle")) == [style]
  }
}

test "the bar and the mood show how much of its own patience an animal has left" {
  set_time_limit(120s)
  tab = open_after(["Biscuit", "Top"])
  for (patience, width, mood) in [
    (10_800, "80%", "Purring"),
    (6750, "50%", "Putting up with it"),
    (2700, "20%", "Fidgeting"),
    (1350, "10%", "Teeth chattering!"),
  ] {
    set_patience(tab, "Biscuit", patience)
    expect tab.texts(css(".patience strong")) == [mood]
    expect (tab.attribute(css(".track div"), "style") else "").contains(" {width}")
  }
}
