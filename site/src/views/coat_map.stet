import browser
import ../drawing/canvas
import ../drawing/chart { Chart, Terrain }

pub view CoatMap(shown: Chart, label: Str) {
  var surface: HTMLCanvasElement? = none

  task paint {
    restart on @surface, shown

    target = @surface else return
    canvas.match_screen(target)
    canvas.repaint(target, pen => shown.paint(pen), size: chart.size)
  }

  <canvas class="map" role="img" aria-label={label} on.mount={@surface = element}></canvas>
}

// A map of whorls alone has no mats yet, and shows where they'll come.
pub view Legend(is_of_whorls: Bool = false) {
  <ul class="legend" aria-label="Key to the map">
    <li><span class="whorl"></span>"Whorl"</li>
    for terrain in Terrain.all {
      <li>
        <span style.background-color={terrain.color}></span>
        if is_of_whorls and terrain == :mat { "Will mat" } else { {terrain.label} }
      </li>
    }
  </ul>
}
