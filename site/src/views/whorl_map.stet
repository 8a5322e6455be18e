import ../drawing/chart
import ../rules/genes { Whorl }
import ./coat_map { CoatMap }

// A map of whorls alone, with a number beside each.
pub view WhorlMap(name: Str, whorls: List<Whorl>) {
  <div class="whorl-map">
    <CoatMap shown={chart.of_whorls(whorls)} label="Map of {name}’s whorls"/>
    for index, whorl in whorls key index {
      center = chart.center_of(whorl)
      <span
        class="pin"
        aria-hidden="true"
        style.left="{100.0 * center.x / chart.size.x}%"
        style.top="{100.0 * center.y / chart.size.y}%"
      >
        <b>{index + 1}</b>
      </span>
    }
  </div>
}
