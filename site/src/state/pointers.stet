// Hands the events of a mouse, a pen or a finger on to the hand, as places in the picture. Only one
// pointer is heard at a time.
import browser
import ../drawing/camera { Point }
import ../drawing/canvas { Fit }
import ./hand { Input, Move }

// The pointer that's down, with its places in the window. No other can press until it's lifted.
data Holder { id: Int, first: Point, latest: Point }

var holder: Holder? = none

pub fn went_down(event: PointerEvent) {
  // If this pointer is still the holder, the page missed its release.
  if is_holder(event) { came_up(event) }
  if @holder is not none or event.button != 0 { return }
  place = place_of(event)
  @holder = Holder { id: event.id, first: place, latest: place }
  hand.press(input_of(event), in_picture(place, event))
}

pub fn moved(event: PointerEvent) {
  if is_main_button_up(event) { came_up(event) }
  place = place_of(event)
  to = in_picture(place, event)
  held = copy @holder else return hand.move(input_of(event), Move { to })
  if held.id != event.id { return }
  @holder = Holder { ..held, latest: place }
  hand.move(input_of(event), Move {
    to,
    from: in_picture(held.latest, event),
    strayed: (place - held.first).length(),
  })
}

pub fn came_up(event: PointerEvent) {
  if not is_holder(event) { return }
  @holder = none
  hand.lift(input_of(event))
  if event.touch { hand.hide() }
}

// The browser has taken the pointer for itself, so the player never let go.
pub fn was_canceled(event: PointerEvent) {
  if not is_holder(event) { return }
  @holder = none
  hand.end()
  if event.touch { hand.hide() }
}

// The canvas keeps a pointer for as long as it's down, so one that leaves has come up.
pub fn left_canvas(event: PointerEvent) {
  came_up(event)
  hand.hide()
}

// For when the canvas is new or has lost the focus, and may never hear the rest of a press.
pub fn forget() {
  @holder = none
  hand.end()
  hand.hide()
}

fn is_holder(event: PointerEvent) -> Bool { @holder?.id == event.id }

fn input_of(event: PointerEvent) -> Input {
  if event.touch { :finger } else { :mouse }
}

fn is_main_button_up(event: PointerEvent) -> Bool {
  browser.event_of(event.handle)?.as<MouseEvent>() is some(mouse) and (mouse.buttons & 1) == 0
}

fn place_of(event: PointerEvent) -> Point { Point { x: event.client_x, y: event.client_y } }

// What's under a place in the window, as the page is scrolled at this event.
fn in_picture(place: Point, event: PointerEvent) -> Point {
  in_canvas = Point { x: event.x, y: event.y } + (place - place_of(event))
  Fit(Point { x: event.width, y: event.height }).to_picture(in_canvas)
}
