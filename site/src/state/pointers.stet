// Grooming with a mouse, a pen or a finger: which of their events are part of a stroke.
import browser
import ../drawing/camera { Point }
import ../drawing/canvas { Fit }
import ./bench

// A finger grooms once it's this many of the window's pixels from where it landed.
const least_drag = 10.0

// The pointer that's down, with its places in the window. No other can press until it's lifted.
data Holder { id: Int, first: Point, latest: Point }

var holder: Holder? = none
var fingers = Set<Int>()

pub fn start_afresh() {
  @fingers = Set()
  bench.count_fingers(0)
  let_go()
}

pub fn let_go() {
  @holder = none
  bench.cancel()
  bench.withdraw()
}

// A finger counts wherever it is on the table, even if its press was ignored.
pub fn enter(event: PointerEvent) {
  if event.touch { @fingers.add(event.id) }
  bench.count_fingers(@fingers.size)
}

pub fn leave(event: PointerEvent) {
  @fingers.swap_remove(event.id)
  bench.count_fingers(@fingers.size)
}

pub fn press(event: PointerEvent) {
  // If this pointer is still the holder, the page missed its release.
  if @holder?.id == event.id { lift(event) }
  if @holder is not none or event.button != 0 { return }
  place = place_of(event)
  @holder = Holder { id: event.id, first: place, latest: place }
  bench.press(:pointer, in_picture(place, event), should_wait: event.touch)
}

pub fn follow(event: PointerEvent) {
  if is_main_button_up(event) { lift(event) }
  place = place_of(event)
  held = copy @holder else return bench.move_to(:pointer, in_picture(place, event))
  if held.id != event.id { return }
  @holder = Holder { ..held, latest: place }
  bench.drag(in_picture(held.latest, event), in_picture(place, event))
  if (place - held.first).length() >= least_drag { bench.stop_waiting() }
}

pub fn lift(event: PointerEvent, is_canceled: Bool = false) {
  if @holder?.id != event.id { return }
  @holder = none
  if is_canceled { bench.cancel() } else { bench.release(:pointer) }
  if event.touch { bench.withdraw() }
}

// The canvas keeps a pointer for as long as it's down, so one that leaves has been lifted.
pub fn withdraw(event: PointerEvent) {
  lift(event)
  bench.withdraw()
}

fn is_main_button_up(event: PointerEvent) -> Bool {
  browser.event_of(event.handle)?.as<MouseEvent>() is some(mouse) and (mouse.buttons & 1) == 0
}

fn place_of(event: PointerEvent) -> Point { Point { x: event.client_x, y: event.client_y } }

// What's under a place in the window, as the page is scrolled at this event.
fn in_picture(place: Point, event: PointerEvent) -> Point {
  in_canvas = Point { x: event.x, y: event.y } + (place - place_of(event))
  Fit(Point { x: event.width, y: event.height }).to_picture(in_canvas)
}
