// What page tests do with a mouse, a finger and the page's controls.
import test_tabs { BrowserTab, css, open_tab }
import ./drawing/angles { Angle }
import ./drawing/camera { Camera, Point }
import ./drawing/canvas { Fit }
import ./rules/body

pub const stage = css("#stage")
pub const newest_photo = css(".wall li:first-child .photo")

const from_above = Camera(Angle.top.pose)

// Points at a place on the skin of an animal that's seen from above.
pub fn point_at_skin(tab: BrowserTab, along: F64, around: F64) {
  point = from_above.project(body.skin_at(along, around).position)
  box = tab.bounding_box(stage)
  on_screen = Fit(Point { x: box.width, y: box.height }).to_box(point)
  tab.point_at(stage, on_screen.x, on_screen.y)
}

pub fn stroke(tab: BrowserTab, from: (F64, F64), to: (F64, F64)) {
  point_at_skin(tab, from.0, from.1)
  tab.pointer_down()
  point_at_skin(tab, to.0, to.1)
  tab.pointer_up()
}

// What can be pressed, which is the front dialog or else the page, and a point of the window as a
// point of that.
fn locate(tab: BrowserTab, point: Point) -> (Text, Point) {
  dialogs = [css("[role=alertdialog]"), css("dialog")]
  target = dialogs.first_where(it => tab.count(it) == 1) else css("html")
  box = tab.bounding_box(target)
  (target, point - Point { x: box.x, y: box.y })
}

pub fn middle_of(tab: BrowserTab, target: Str) -> Point {
  box = tab.bounding_box(target)
  Point { x: box.x + box.width / 2.0, y: box.y + box.height / 2.0 }
}

// These take points of the window, and press whatever is there.
pub fn move_mouse(tab: BrowserTab, point: Point) {
  (target, place) = locate(tab, point)
  tab.point_at(target, place.x, place.y)
}

pub fn click_at(tab: BrowserTab, point: Point) {
  move_mouse(tab, point)
  tab.pointer_down()
  tab.pointer_up()
}

pub fn drag_mouse(tab: BrowserTab, from: Point, to: Point) {
  move_mouse(tab, from)
  tab.pointer_down()
  move_mouse(tab, to)
  tab.pointer_up()
}

pub fn put_finger(tab: BrowserTab, point: Point, finger: Int = 1) {
  (target, place) = locate(tab, point)
  tab.finger_down(target, place.x, place.y, finger: finger)
}

pub fn move_finger(tab: BrowserTab, point: Point, finger: Int = 1) {
  (target, place) = locate(tab, point)
  tab.finger_move(target, place.x, place.y, finger: finger)
}

pub fn tap_at(tab: BrowserTab, point: Point) {
  put_finger(tab, point)
  tab.finger_up()
}

// A new game, in which these controls have been pressed.
pub fn open_after(targets: [Str], browser: Str = "tab") -> BrowserTab {
  tab = open_tab("/", browser: browser)
  for target in targets { tab.click(target) }
  tab
}

pub fn open_phone_after(targets: [Str], browser: Str = "phone") -> BrowserTab {
  tab = test_tabs.open_blank_tab(browser: browser)
  tab.add_touch_screen()
  tab.resize(390, 780)
  tab.visit("/")
  for target in targets { tab.tap(target) }
  tab
}

// Scrubs back and forth with the tool that's in hand, until the animal has had enough.
pub fn scrub_until_gone(tab: BrowserTab) {
  point_at_skin(tab, 0.4, 0.0)
  tab.pointer_down()
  for pass in 0..100 {
    if tab.is_visible("Gone to hide") { break }
    point_at_skin(tab, if pass % 2 == 0 { 0.85 } else { 0.4 }, 0.0)
  }

  tab.pointer_up()
}

pub fn let_visits_pass(tab: BrowserTab, count: Int) {
  for _ in 0..count {
    tab.click("Next visit")
    tab.click("Carry on")
  }
}

pub fn choose_pair(tab: BrowserTab, mother: Str, father: Str) {
  tab.click("Nursery")
  tab.click(mother)
  tab.click(father)
}

pub fn rename(tab: BrowserTab, name: Str, new_name: Str) {
  for target in ["Salon", name, "Rename"] { tab.click(target) }
  tab.type(css("input"), new_name)
  tab.click("Save")
}

pub fn rehome(tab: BrowserTab, name: Str) {
  for target in ["Salon", name, "Find a new home", "Say goodbye"] { tab.click(target) }
}

// The entry that's open may mention the same animal, so this looks only in the book's list.
pub fn open_entry(tab: BrowserTab, mention: Str) {
  tab.click("Stud book")
  tab.click(css("#contents [aria-label='{mention}']"))
}
