import test_tabs { BrowserTab, css, open_tab }
import ./drawing/canvas { Fit }
import ./drawing/chart
import ./drawing/shapes { at }
import ./hands { drag_mouse, newest_photo, open_after, stroke }
import ./rules/guestbook { Visitor }

with test_tabs

const wish = css(".wish > *")

test "a visitor signs the guest book only on seeing the style that they wished for" {
  set_time_limit(120s)
  tab = open_after(["Biscuit", "Top"])
  expect tab.texts(wish) == [
    "Visit 1 · The librarian would love to see",
    "Tidy center parting",
    "In the Top view, comb down each side from the spine, and leave no mats on the back.",
    "Then: Pigtails",
  ]

  tab.click("Next visit")
  expect tab.is_visible("The librarian came by")
  tab.click("Carry on")
  expect tab.texts(css("#signatures")) == ["Guest book: 0 of 14"]

  tab.click("Braid")
  for side in [-1.0, 1.0] { stroke(tab, (0.5, 40.0 * side), (0.5, 70.0 * side)) }
  expect tab.is_visible("Biscuit is ready to be seen.")
  tab.click("Next visit")
  expect tab.is_visible("The twins next door admired Biscuit, and signed the guest book.")
  tab.reload()
  expect tab.texts(css("#signatures")) == ["Guest book: 1 of 14"]
  expect tab.texts(wish)[0] == "Visit 3 · A drummer would love to see"
}

test "pressing Next visit twice lets just one week pass" {
  set_time_limit(120s)
  tab = open_tab("/")
  tab.double_click("Next visit")
  tab.press("escape")
  expect tab.texts(wish)[0] == "Visit 2 · The twins next door would love to see"
}

fn open_with_only_the_mayor_to_sign() -> BrowserTab {
  tab = open_tab("/")
  others = Visitor.all.filter(it => it != :mayor).map(it => "\"{it.name}\"").join(",")
  tab.store(:unsent, "guestbook", `{"visit":30,"expected":"mayor","signed":[` + others + "]}")
  tab
}

test "the last signature is celebrated, once" {
  set_time_limit(120s)
  tab = open_with_only_the_mayor_to_sign()
  tab.click("Next visit")
  expect tab.is_visible("The guest book is full. Yours is the finest salon in town!")
  tab.click("Carry on")
  tab.click("Next visit")
  expect not tab.is_visible("The guest book is full. Yours is the finest salon in town!")
}

test "the card names the wish that really follows the last signature" {
  set_time_limit(120s)
  tab = open_with_only_the_mayor_to_sign()
  expect tab.texts(wish)[2..] == ["Pepper is ready to be seen.", "Then: Mullet"]
  hands.let_visits_pass(tab, 1)
  expect tab.texts(wish)[1] == "Mullet"
}

// At how many of 12 places from shoulders to hips the map has a parting's blue, on or by the spine.
fn parted_places(tab: BrowserTab) -> Int {
  map = css(".sidebar .map")
  box = tab.bounding_box(map)
  fit = Fit(at(box.width, box.height), picture: chart.size)
  List.filled_by(12, step => 0.38 + 0.04 * F64(step)).count(along => {
    [-8.0, 0.0, 8.0].any(around => {
      place = fit.to_box(chart.place_of(along, around))
      color = tab.color_at(map, place.x, place.y)
      color.b > color.r
    })
  })
}

test "a parting that has fallen out loses its name, though its portrait keeps it" {
  set_time_limit(120s)
  tab = open_after(["Biscuit", "Top"])
  for x in 380..=620 by 40 {
    drag_mouse(tab, at(F64(x), 390.0), at(F64(x), 290.0))
    drag_mouse(tab, at(F64(x), 410.0), at(F64(x), 510.0))
  }

  expect tab.texts(css("#hairstyle")) == ["Tidy center parting"]
  expect parted_places(tab) > 6
  for target in ["Studio", "Take portrait", "Salon", "Next visit"] { tab.click(target) }
  expect tab.is_visible("The librarian admired Biscuit, and signed the guest book.")
  tab.click("Carry on")
  expect parted_places(tab) == 0
  expect tab.texts(css("#hairstyle")) == ["Au naturel"]
  for target in ["Studio", newest_photo] { tab.click(target) }
  expect tab.texts(css("dialog hgroup p")) == ["Tidy center parting"]
}
