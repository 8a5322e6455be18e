import browser
import ../drawing/canvas
import ../drawing/chart { Chart, Terrain }

pub view CoatMap(shown: Chart, label: Str) {
  var surface: HTMLCanvasElement? = none

  task paint {
    restart on @surface, shown

    target = @surface else return
    canvas.match_screen(target)
    canvas.repaint(target, pen => shown.paint(pen), size: chart.size)
  }

  <canvas class="map" role="img" aria-label={label} on.mount={@surface = element}></canvas>
}

pub view Legend() {
  <ul class="legend" aria-label="Key to the map">
    <li><span class="whorl"></span>"Whorl"</li>
    for terrain in Terrain.all {
      <li><span style.background-color={terrain.color}></span>{terrain.label}</li>
    }
  </ul>
}
