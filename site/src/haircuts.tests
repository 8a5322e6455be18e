// Repeating a haircut from a portrait.
import test_tabs { BrowserTab, css, open_tab }
import ./hands {
  let_visits_pass, newest_photo, open_after, open_phone_after, rehome, stage, stroke,
}
import ./stored { braids, lengths, saved_herd, saved_pig, set_patience }

with test_tabs

const matches = "The haircut matches the portrait."
const differs = "The haircut doesn’t match the portrait"

fn take_portrait(tab: BrowserTab, name: Str) {
  for target in ["Studio", name, "Take portrait", "Salon"] { tab.click(target) }
}

fn open_with_portrait(name: Str) -> BrowserTab {
  tab = open_tab("/")
  take_portrait(tab, name)
  tab
}

fn ask_for_haircut(tab: BrowserTab, name: Str) {
  for target in ["Studio", name, newest_photo, "Give {name} this haircut"] { tab.click(target) }
}

fn give_haircut(tab: BrowserTab, name: Str) {
  ask_for_haircut(tab, name)
  tab.click("Cut it")
}

// Who is on the table, its longest lock and its patience.
fn salon(tab: BrowserTab) -> List<Text> {
  tab.texts(css(".sidebar .panel h2"))
    + tab.texts(css(".figures > :first-child dd"))
    + tab.texts(css("#patience"))
}

test "Biscuit gets back last week's haircut, and a second time changes nothing" {
  set_time_limit(120s)
  tab = open_with_portrait("Biscuit")
  let_visits_pass(tab, 1)
  expect salon(tab) == ["Biscuit", "70 of 95 mm", "Patience 135 of 135"]
  give_haircut(tab, "Biscuit")
  trimmed: List<Text> = ["Biscuit", "56 of 95 mm", "Patience 101 of 135"]
  expect tab.is_visible("560 locks were changed. {matches}") and salon(tab) == trimmed
  expect tab.count(css("dialog")) == 0
  tab.reload()
  expect salon(tab) == trimmed

  give_haircut(tab, "Biscuit")
  expect tab.is_visible("No lock was changed. {matches}") and salon(tab) == trimmed
}

test "a reload shows the animal that had the haircut, until another is chosen" {
  set_time_limit(120s)
  tab = open_with_portrait("Clementine")
  give_haircut(tab, "Biscuit")
  tab.click("Biscuit")
  tab.reload()
  expect salon(tab)[0] == "Biscuit"
  tab.click("Pepper")
  expect tab.is_focused("Pepper")
  tab.reload()
  expect salon(tab)[0] == "Clementine"
  for nobody in ["/?animal=99", "/?animal=Biscuit"] {
    tab.visit(nobody)
    expect salon(tab)[0] == "Clementine"
  }
}

test "a haircut that couldn't be saved is saved once there's room" {
  set_time_limit(120s)
  tab = open_with_portrait("Clementine")
  tab.set_frame_rate(1)
  tab.set_storage_full(true)
  give_haircut(tab, "Biscuit")
  expect tab.is_visible("720 locks were changed. {matches}") and tab.is_visible(css("#unsaved"))
  give_haircut(tab, "Truffle")
  tab.click("Pepper")
  expect tab.browser_messages().is_empty()
  tab.set_storage_full(false)
  test_tabs.wait(5s)
  expect lengths(tab, "Biscuit") == lengths(tab, "Clementine")
    and not tab.is_visible(css("#unsaved"))
}

test "Biscuit gets the haircut of an animal that has left, but only after a yes" {
  set_time_limit(120s)
  tab = open_with_portrait("Clementine")
  rehome(tab, "Clementine")
  (before, album) = (saved_herd(tab), tab.stored(:unsent, "album"))
  ask_for_haircut(tab, "Biscuit")
  tab.click("Cancel")
  tab.click("Give Biscuit this haircut")
  tab.press("escape")
  for target in ["Close", "Salon"] { tab.click(target) }
  expect salon(tab) == ["Biscuit", "56 of 95 mm", "Patience 135 of 135"]
    and saved_herd(tab) == before

  give_haircut(tab, "Biscuit")
  expect tab.is_visible("720 locks were changed. {matches}")
  expect salon(tab) == ["Biscuit", "52 of 95 mm", "Patience 91 of 135"]
  genes = saved_pig(tab, "Biscuit").genes
  expect (genes.fur, genes.second_fur, genes.whorls.size) == (:cream, :gold, 1)
  expect tab.stored(:unsent, "album") == album
  expect [2, 3].all(id => saved_herd(tab).pigs.get(id) == before.pigs.get(id))
}

test "the haircut is the enlarged portrait's, though a newer one is in the album" {
  set_time_limit(120s)
  tab = open_after(["Studio", "Take portrait", "Biscuit", "Take portrait"])
  for target in [css(".wall li:last-child .photo"), "Give Biscuit this haircut", "Cut it"] {
    tab.click(target)
  }

  expect tab.is_visible("720 locks were changed. {matches}")
  expect salon(tab) == ["Biscuit", "52 of 95 mm", "Patience 91 of 135"]
  expect lengths(tab, "Biscuit") == lengths(tab, "Clementine")
}

test "Pepper's repeated haircut grows out again" {
  set_time_limit(120s)
  tab = open_with_portrait("Pepper")
  let_visits_pass(tab, 1)
  expect salon(tab)[1] == "60 of 60 mm"
  give_haircut(tab, "Pepper")
  expect tab.is_visible("518 locks were changed. {matches}")
  expect salon(tab) == ["Pepper", "56 of 60 mm", "Patience 44 of 75"]
  let_visits_pass(tab, 1)
  expect salon(tab)[1] == "60 of 60 mm"
}

// One stroke, which starts on the animal and zigzags over all of it.
fn sweep_from(tab: BrowserTab, side: Str) {
  tab.click(side)
  box = tab.bounding_box(stage)
  tab.point_at(stage, box.width * 0.5, box.height * 0.5)
  tab.pointer_down()
  for row in 0..16 {
    across = if row % 2 == 0 { 0.1 } else { 0.9 }
    tab.point_at(stage, box.width * across, box.height * (0.2 + 0.04 * F64(row)))
  }

  tab.pointer_up()
}

test "a Velvet that was trimmed by hand comes back, lock for lock" {
  set_time_limit(240s)
  is_velvet = css("#hairstyle", text: "Velvet")
  tab = open_after(["Biscuit", "Top", "Trim"])
  tab.type("Length to leave", "5")
  for side in ["Top", "Left", "Right", "Back"] { sweep_from(tab, side) }
  expect tab.is_visible(is_velvet)
  take_portrait(tab, "Biscuit")
  by_hand = lengths(tab, "Biscuit")
  let_visits_pass(tab, 2)
  expect not tab.is_visible(is_velvet)
  give_haircut(tab, "Biscuit")
  expect tab.is_visible(is_velvet) and lengths(tab, "Biscuit") == by_hand
}

test "the portrait's combing and braid aren't copied" {
  set_time_limit(120s)
  tab = open_after(["Biscuit", "Top"])
  for along in [0.45, 0.6, 0.75] { stroke(tab, (along, -40.0), (along, 40.0)) }
  tab.click("Braid")
  stroke(tab, (0.6, 0.0), (0.6, 60.0))
  take_portrait(tab, "Biscuit")
  pictured = saved_pig(tab, "Biscuit").coat
  tab.click("Untie")
  stroke(tab, (0.6, 20.0), (0.6, 20.0))
  let_visits_pass(tab, 1)
  headings = saved_pig(tab, "Biscuit").coat.locks.map(lock => lock.heading)
  expect pictured.braids().size == 1 and pictured.locks.map(lock => lock.heading) != headings

  give_haircut(tab, "Biscuit")
  coat = saved_pig(tab, "Biscuit").coat
  expect tab.is_visible("560 locks were changed. {matches}")
  expect coat.braids().is_empty() and coat.locks.map(lock => lock.heading) == headings
}

test "the message says what stopped a haircut from matching" {
  set_time_limit(120s)
  tab = open_with_portrait("Biscuit")
  give_haircut(tab, "Clementine")
  expect tab.is_visible("No lock was changed. {differs}: 720 locks are too short.")
  expect salon(tab) == ["Clementine", "52 of 52 mm", "Patience 110 of 110"]

  let_visits_pass(tab, 1)
  for target in ["Biscuit", "Top", "Braid"] { tab.click(target) }
  stroke(tab, (0.6, 0.0), (0.6, 60.0))
  [braid] = braids(tab, "Biscuit").values() else panic("there should be one braid")
  give_haircut(tab, "Biscuit")
  expect tab.is_visible(
    "{560 - braid.size} locks were changed. {differs}: {braid.size} locks are braided."
  )
  expect braid.all(spot => lengths(tab, "Biscuit")[spot] == 70)
}

test "an animal walks away from a haircut that's too much, and isn't offered one while it hides" {
  set_time_limit(120s)
  tab = open_with_portrait("Pepper")
  let_visits_pass(tab, 1)

  // With their tangles, her first nine long locks cost 8, 6, 10, 7, 6, 9, 6, 9 and 8 hundredths.
  set_patience(tab, "Pepper", 62)
  give_haircut(tab, "Pepper")
  expect tab.is_visible("8 locks were changed. {differs}: Pepper walked away.")
  expect tab.is_visible("Gone to hide")
    and tab.is_visible(
      "Walked away from the scissors once. That tool costs 50% more patience for now."
    )

  for target in ["Studio", newest_photo] { tab.click(target) }
  expect tab.is_disabled("Give Pepper this haircut")
  expect tab.is_visible("Pepper is hiding until after the next visit.")
}

test "a yes cuts the coat as another tab has left it" {
  set_time_limit(120s)
  asking = open_with_portrait("Biscuit")
  pictured = lengths(asking, "Biscuit")
  let_visits_pass(asking, 1)
  ask_for_haircut(asking, "Biscuit")
  other = open_after(["Biscuit", "Top", "Trim"])
  stroke(other, (0.5, 0.0), (0.75, 0.0))
  before = lengths(other, "Biscuit")
  cropped = List.filled_by(before.size, spot => before[spot] < pictured[spot]).count(it => it)
  asking.click("Cut it")
  expect asking.is_visible(
    "{560 - cropped} locks were changed. {differs}: {cropped} locks are too short."
  )
  expect lengths(other, "Biscuit") == List.filled_by(720, spot => min(before[spot], pictured[spot]))
}

test "a yes cuts nobody else if another tab has found that animal a new home" {
  set_time_limit(120s)
  asking = open_with_portrait("Clementine")
  let_visits_pass(asking, 1)
  ask_for_haircut(asking, "Biscuit")
  rehome(open_tab("/"), "Biscuit")
  before = saved_herd(asking)
  asking.click("Cut it")
  expect asking.is_visible("Biscuit has left the herd.") and saved_herd(asking) == before
}

test "the keys alone repeat a haircut, and leave the focus on the table" {
  set_time_limit(120s)
  tab = open_with_portrait("Clementine")
  for target in ["Biscuit", "Studio"] { tab.click(target) }
  tab.press_in(newest_photo, "enter")
  for _ in 0..3 { tab.press("shift+tab") }
  expect tab.is_focused("Give Biscuit this haircut")

  // The question starts on its no, so a key that's pressed twice cuts nothing.
  for key in ["enter", "enter"] { tab.press(key) }
  expect saved_pig(tab, "Biscuit").coat.longest() == 56
  for key in ["enter", "tab", "enter"] { tab.press(key) }
  expect salon(tab) == ["Biscuit", "52 of 95 mm", "Patience 91 of 135"] and tab.is_focused(stage)
}

test "on a phone, the animal is in sight after a haircut from far down the album" {
  set_time_limit(120s)
  tab = open_phone_after([])
  take_portrait(tab, "Clementine")
  place = tab.bounding_box(stage)
  for target in ["Biscuit", "Studio"] { tab.tap(target) }
  tab.scroll_by(css("html"), 0.0, 600.0)
  for target in [newest_photo, "Give Biscuit this haircut", "Cut it"] { tab.tap(target) }
  expect tab.is_visible("720 locks were changed. {matches}") and tab.bounding_box(stage) == place
}
