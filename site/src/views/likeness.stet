import browser
import ../drawing/camera { Camera, Pose }
import ../drawing/canvas
import ../drawing/figure { Figure }
import ../rules/pig { Pig }

// A small picture of an animal as it is now.
pub view Likeness(pig: Pig) {
  var surface: HTMLCanvasElement? = none

  task paint {
    restart on @surface, pig.coat

    target = @surface else return
    canvas.match_screen(target)
    canvas.repaint(
      target,
      pen => Figure(pig.genes, pig.coat).paint(pen, Camera(Pose {}, zoom: 1.15)),
    )
  }

  <canvas class="likeness" role="img" aria-label={pig.name} on.mount={@surface = element}></canvas>
}
