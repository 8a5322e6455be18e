// Grooming without a pointer. The arrow keys move the hand, and Space presses and lifts it.
import ../drawing/camera { Point }
import ./bench

const stride = 18.0
const middle = Point { x: camera.width / 2.0, y: camera.height / 2.0 }

// Returns whether the key was one of these.
pub fn press(event: KeyEvent) -> Bool {
  if event.ctrl or event.alt or event.meta { return false }
  match event.key {
    "ArrowLeft" => nudge(Point { x: -stride })
    "ArrowRight" => nudge(Point { x: stride })
    "ArrowUp" => nudge(Point { y: -stride })
    "ArrowDown" => nudge(Point { y: stride })
    " " => if not event.repeat { press_or_lift() }
    "Escape" => bench.cancel()
    else => return false
  }

  true
}

fn nudge(by: Point) {
  to = (bench.hand else middle) + by
  bench.move_to(:keys, Point {
    x: to.x.clamp(0.0, camera.width),
    y: to.y.clamp(0.0, camera.height),
  })
}

// A hand that isn't showing is only brought out, since a cut can't be taken back.
fn press_or_lift() {
  hand = bench.hand else return bench.move_to(:keys, middle)
  if bench.is_pressing { bench.release(:keys) } else { bench.press(:keys, hand) }
}
