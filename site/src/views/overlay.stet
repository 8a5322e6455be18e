import browser
import ../drawing/canvas
import ../drawing/plaits
import ../state/bench
import ../state/falling
import ../state/hand

// A clear sheet over the stage, for things that move too often to be painted with the fur.
pub view Overlay() {
  var surface: HTMLCanvasElement? = none

  task paint {
    restart on @surface, falling.in_air, hand.gathered, hand.place

    target = @surface else return
    canvas.match_screen(target)
    canvas.repaint(target, pen => {
      for clipping in falling.in_air { clipping.paint(pen) }
      if hand.place is some(place) {
        plaits.paint_gathering(pen, bench.camera, hand.gathered, place)
      }
    })
  }

  <canvas id="overlay" class="overlay" aria-hidden="true" on.mount={@surface = element}></canvas>
}
