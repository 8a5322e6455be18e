// Grooming without a pointer. The arrow keys move the hand, and Space presses and lifts it.
import ../drawing/camera { Point }
import ./hand { Move }

const stride = 18.0
const middle = Point { x: camera.width / 2.0, y: camera.height / 2.0 }

// Returns whether the key was one of these.
pub fn press(event: KeyEvent) -> Bool {
  if event.ctrl or event.alt or event.meta { return false }
  match event.key {
    "ArrowLeft" => nudge(Point { x: -stride })
    "ArrowRight" => nudge(Point { x: stride })
    "ArrowUp" => nudge(Point { y: -stride })
    "ArrowDown" => nudge(Point { y: stride })
    " " => if not event.repeat { press_or_lift() }
    "Escape" => hand.end()
    else => return false
  }

  true
}

fn nudge(by: Point) {
  wanted = (hand.place else middle) + by
  to = Point { x: wanted.x.clamp(0.0, camera.width), y: wanted.y.clamp(0.0, camera.height) }
  hand.move(:keys, Move { to })
}

// A hand that isn't showing is only brought out, since a cut can't be taken back.
fn press_or_lift() {
  place = hand.place else return hand.move(:keys, Move { to: middle })
  if hand.is_pressing { hand.lift(:keys) } else { hand.press(:keys, place) }
}
