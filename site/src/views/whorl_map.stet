import ../drawing/chart
import ../rules/genes { Whorl }
import ./coat_map { CoatMap }

// A map of whorls alone, with a number beside each. Only a pointer can choose one here, so a caller
// that hears `on.choose` also has buttons.
pub view WhorlMap(name: Str, whorls: List<Whorl>, marked: Size? = none, on.choose: Size) {
  <div class="whorl-map">
    <CoatMap shown={chart.of_whorls(whorls)} label="Map of {name}’s whorls"/>
    for index, whorl in whorls key index {
      center = chart.center_of(whorl)
      <span
        class="pin"
        class.marked={marked == index}
        role="presentation"
        aria-hidden="true"
        style.left="{100.0 * center.x / chart.size.x}%"
        style.top="{100.0 * center.y / chart.size.y}%"
        on.click={on.choose(index)}
      >
        <b>{index + 1}</b>
      </span>
    }
  </div>
}
