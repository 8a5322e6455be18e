import browser
import ../drawing/canvas
import ../drawing/portrait { Portrait }
import ./words

// A portrait on a canvas. A wall of them is given delays, so that the page isn't held up until the
// last is painted.
pub view Print(shown: Portrait, delay: Duration = 0s) {
  var surface: HTMLCanvasElement? = none

  task paint {
    restart on @surface, shown

    await sleep(delay)
    target = @surface else return
    canvas.match_screen(target)
    canvas.repaint(target, pen => shown.paint(pen))
  }

  <canvas
    class="likeness"
    role="img"
    aria-label="{shown.name}: {words.hairstyle(shown.styles)}"
    on.mount={@surface = element}
  ></canvas>
}
