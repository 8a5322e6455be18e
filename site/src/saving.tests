import json
import test_tabs { BrowserTab, css, open_tab, role, wait }
import ./hands { let_visits_pass, open_after, point_at_skin, stage, stroke }
import ./stored { lengths_among, mid_back, saved_herd, saved_pig }

with test_tabs

const notice = "Your changes couldn't be saved on this device."

fn is_cut_saved(tab: BrowserTab, name: Str) -> Bool { lengths_among(tab, name, mid_back) == [15] }

fn cut(tab: BrowserTab) {
  tab.click("Trim")
  stroke(tab, (0.5, 0.0), (0.75, 0.0))
}

fn cut_while_full() -> BrowserTab {
  tab = open_after(["Biscuit", "Top"])
  tab.set_frame_rate(1)
  tab.set_storage_full(true)
  cut(tab)
  expect tab.has_text(css("body"), notice) and not is_cut_saved(tab, "Biscuit")
  tab
}

test "a cut stays cut when the browser's storage is full" {
  set_time_limit(120s)
  tab = open_after(["Biscuit", "Top"])
  tab.set_storage_full(true)
  tab.click("Trim")
  stroke(tab, (0.5, 0.0), (0.75, 0.0))
  expect tab.has_text(css("body"), notice)
  expect not tab.is_visible("Patience 135 of 135")
  tab.set_storage_full(false)
  tab.click("Offer parsley")
  expect saved_pig(tab, "Biscuit").coat.locks.count(lock => lock.length == 15) > 20
}

test "a cut that couldn't be saved is saved by itself once there's room" {
  set_time_limit(120s)
  tab = cut_while_full()
  patience = tab.texts(css("#patience"))
  wait(12s)
  tab.set_storage_full(false)
  wait(5s)
  expect is_cut_saved(tab, "Biscuit") and not tab.has_text(css("body"), notice)
  tab.reload()
  tab.click("Biscuit")
  expect tab.texts(css("#patience")) == patience and tab.browser_messages().is_empty()
}

test "it's also saved by a reload that comes as soon as there's room" {
  set_time_limit(120s)
  tab = cut_while_full()
  tab.set_storage_full(false)
  tab.reload()
  expect is_cut_saved(tab, "Biscuit")
}

test "the browser asks before a cut is lost, and a dismissed notice doesn't keep coming back" {
  set_time_limit(120s)
  tab = cut_while_full()
  tab.click("Dismiss")
  wait(12s)
  expect not tab.has_text(css("body"), notice)
  tab.reload()
  expect tab.browser_messages() == ["Leave site?"]
}

test "trying again never brings back hair that another tab has cut since" {
  set_time_limit(120s)
  stale = cut_while_full()
  stale.set_storage_full(false)
  other = open_after(["Truffle", "Top"])
  other.set_frame_rate(1)
  cut(other)
  wait(12s)
  expect is_cut_saved(other, "Truffle") and not is_cut_saved(other, "Biscuit")
  expect stale.has_text(css("body"), notice)
}

test "a visit and a portrait are saved once there's room too, and just once" {
  set_time_limit(120s)
  tab = open_tab("/")
  tab.set_frame_rate(1)
  tab.set_storage_full(true)
  let_visits_pass(tab, 1)
  tab.click("Studio")
  tab.click("Take portrait")
  wait(12s)
  expect tab.stored_keys(:unsent).is_empty()
  tab.set_storage_full(false)
  wait(5s)
  expect tab.stored_keys(:unsent) == ["album", "guestbook", "herd"]
  tab.reload()
  expect tab.has_text(css(".wish"), "Visit 2 ·") and saved_pig(tab, "Biscuit").age == 4
  tab.click("Studio")
  expect tab.texts(css("#album-size")) == ["1 of 48 portraits"]
}

// The button is pressed as by a second finger, so the table keeps the focus and the stroke goes on.
fn press_during_cut(label: Str) -> BrowserTab {
  tab = open_after(["Biscuit", "Top", "Trim"])
  point_at_skin(tab, 0.5, 0.0)
  tab.pointer_down()
  point_at_skin(tab, 0.75, 0.0)
  expect not is_cut_saved(tab, "Biscuit")
  tab.fire_event(role(:button, label), "click")
  tab
}

test "a cut isn't undone by parsley, or by choosing another animal, in the middle of it" {
  set_time_limit(120s)
  for label in ["Offer parsley", "Pepper"] {
    tab = press_during_cut(label)
    expect is_cut_saved(tab, "Biscuit") and not is_cut_saved(tab, "Pepper")
    tab.pointer_up()
    tab.store(:unsent, "herd", none)
    tab.close()
  }
}

test "a visit in the middle of a cut comes after it, and adds one week's growth" {
  set_time_limit(120s)
  expect lengths_among(press_during_cut("Next visit"), "Biscuit", mid_back) == [29]
}

test "all that's saved is in the one area that outlasts a crash" {
  set_time_limit(120s)
  tab = open_after(["Biscuit", "Top"])
  cut(tab)
  let_visits_pass(tab, 1)
  tab.click("Studio")
  tab.click("Take portrait")
  expect tab.stored_keys(:unsent) == ["album", "guestbook", "herd"]
  expect tab.stored_keys(:local).is_empty() and tab.stored_keys(:session).is_empty()
}

const reminder = css("#unsaved")

test "a tab that can never save again says so, though its notice was dismissed" {
  set_time_limit(120s)
  stale = cut_while_full()
  stale.click("Dismiss")
  stale.set_storage_full(false)
  other = open_after(["Truffle", "Top"])
  other.set_frame_rate(1)
  cut(other)
  let_visits_pass(stale, 1)
  expect saved_pig(stale, "Biscuit").age == 3
  expect stale.is_visible(reminder) and not other.is_visible(reminder)
}

test "the browser asks before a stroke that's still going on is lost to full storage" {
  set_time_limit(120s)
  tab = open_after(["Biscuit", "Top"])
  tab.set_storage_full(true)
  tab.click("Trim")
  point_at_skin(tab, 0.5, 0.0)
  tab.pointer_down()
  point_at_skin(tab, 0.75, 0.0)
  tab.reload()
  expect tab.browser_messages() == ["Leave site?"]
}

type Deed = cut | visit | portrait | adoption

test "whatever couldn't be saved, the page says so for just as long as that's true" {
  set_time_limit(240s)
  tab = open_after(["Biscuit", "Top"])
  tab.set_frame_rate(1)
  tab.set_storage_full(true)
  expect not tab.is_visible(reminder)
  match each(Deed.cut, :visit, :portrait, :adoption) {
    :cut => cut(tab)
    :visit => let_visits_pass(tab, 1)
    :portrait => for label in ["Studio", "Take portrait"] { tab.click(label) }
    :adoption => for label in ["Nursery", "Adopt a sow"] { tab.click(label) }
  }

  wait(12s)
  tab.click("Dismiss")
  tab.click("Salon")
  table_place = tab.bounding_box(stage)
  expect tab.is_visible(reminder) and tab.stored_keys(:unsent).is_empty()
  tab.set_storage_full(false)
  wait(5s)
  expect not tab.is_visible(reminder) and not tab.stored_keys(:unsent).is_empty()

  // It may go in the middle of a stroke, so the table mustn't move when it does.
  expect tab.bounding_box(stage) == table_place
}

const warnings = css("main > .warning")

test "a saved herd that breaks the rules isn't used, and the page says so" {
  set_time_limit(120s)
  herd_notice = "Your saved herd couldn’t be read, so this is a new one."
  tab = open_tab("/")
  saved = json.encode(saved_herd(tab)).replace("Clementine", "Cheat")
  tab.store(:unsent, "herd", saved)
  expect tab.is_visible("Cheat") and not tab.is_visible(herd_notice)
  tab.store(:unsent, "herd", saved.replace(`"patience":11000`, `"patience":99000`))
  tab.reload()
  expect tab.is_visible("Clementine") and tab.is_visible(herd_notice)
}

test "a saved herd with no animals is replaced, and the page says so" {
  set_time_limit(120s)
  tab = open_tab("/")
  tab.store(:unsent, "herd", `{"pigs":[],"next_id":9}`)
  tab.reload()
  expect tab.texts(warnings) == ["Your saved herd couldn’t be read, so this is a new one."]
  expect tab.name_of(stage) == "Clementine on the grooming table"
}

test "an unreadable album or guest book gets a notice, and its text is kept when it's replaced" {
  set_time_limit(120s)
  tab = open_tab("/")
  tab.store(:unsent, "album", `{"entries":7}`)
  tab.store(:unsent, "guestbook", `{"expected":"burglar"}`)
  tab.reload()
  album_notice = "Your saved album couldn’t be read, so this is a new one."
  expect tab.texts(warnings)
    == ["Your saved guest book couldn’t be read, so this is a new one.", album_notice]
  let_visits_pass(tab, 1)
  expect tab.texts(warnings) == [album_notice]
  tab.click("Studio")
  tab.click("Take portrait")
  expect tab.texts(warnings).is_empty()
  expect tab.stored(:unsent, "album.unread") == `{"entries":7}`
  expect tab.stored(:unsent, "guestbook.unread") == `{"expected":"burglar"}`
}
