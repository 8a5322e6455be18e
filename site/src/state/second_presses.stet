// The press that closes a dialog is often the first of two, and the second was never aimed at what
// the dialog had covered. It's stopped at the window, so no dialog or handler has to know of this.
import browser
import ../drawing/camera { Point }

const longest_pause = 500ms
const most_pixels_apart = 30.0

// A press on a dialog, or beside it.
data Press { dialog: HTMLDialogElement, place: Point }

var first: Press? = none
var is_ignoring = false

pub fn listen() {
  window.on_pointerdown(event => press(event), capture: true)
  window.on_pointerup(_ => forget_soon(), capture: true)
  window.on_pointercancel(_ => forget_soon(), capture: true)

  // A click that a key makes has a count of 0.
  window.on_click(event => if @is_ignoring and event.detail > 0 { ignore(event) }, capture: true)
}

fn press(event: browser.PointerEvent) {
  place = Point { x: event.client_x, y: event.client_y }
  @is_ignoring = @first is some(first)
    and not (first.dialog.is_connected and first.dialog.open)
    and (place - first.place).length() <= most_pixels_apart
  if @is_ignoring { return ignore(event) }
  forget_soon.stop()
  @first = event.target_element?.closest("dialog").map(dialog => Press { dialog, place })
}

// The pause runs from the next frame, since a haircut can keep its question on the screen for
// longer than the whole of it.
action forget_soon() {
  skip if running

  _ = await Window.next_frame()
  await sleep(longest_pause)
  @first = none
}

// A slider follows a finger by these events. Listening for them all the time would slow scrolling.
task keep_sliders_still {
  run while forget_soon.running or @is_ignoring

  window.on_touchstart(event => if @is_ignoring { ignore(event) }, passive: false)
  window.on_touchmove(event => if @is_ignoring { ignore(event) }, passive: false)
  window.on_touchend(event => if @is_ignoring { ignore(event) })
  await until false
}

fn ignore(event: Event) {
  event.prevent_default()
  event.stop_propagation()
}
