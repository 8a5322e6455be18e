import browser
import ../drawing/camera { Camera, Pose }
import ../drawing/canvas
import ../drawing/figure { Figure }
import ../rules/coat { Coat }
import ../rules/genes { Genes }
import ../rules/pig { Pig }

// A small picture of an animal as it is now. A pup is drawn smaller.
pub view Likeness(pig: Pig) {
  <Sketch
    genes={pig.genes}
    coat={pig.coat}
    label={pig.name}
    zoom={if pig.is_adult() { 1.25 } else { 0.95 }}
  />
}

pub view Sketch(genes: Genes, coat: Coat, label: Str, zoom: F64 = 1.25) {
  var surface: HTMLCanvasElement? = none

  task paint {
    restart on @surface, genes, coat, zoom

    target = @surface else return
    canvas.match_screen(target)
    figure = Figure(genes, coat)
    canvas.repaint(target, pen => figure.paint(pen, figure.framed_by(Camera(Pose {}, zoom: zoom))))
  }

  <canvas class="likeness" role="img" aria-label={label} on.mount={@surface = element}></canvas>
}
