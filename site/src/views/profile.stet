import ../drawing/chart
import ../rules/pig { Pig }
import ../rules/touch { Tool }
import ../state/hutch
import ./coat_map { CoatMap, Legend }
import ./papers { Papers }
import ./words

// The card beside the table, which says who is on it. `pig` is as it was last saved, so the map is
// redrawn after each stroke and not during one.
pub view Profile(pig: Pig, on.look_up) {
  <aside class="panel" aria-label="About {pig.name}">
    <hgroup>
      <h2>{pig.name}</h2>
      <p>{words.introduction(pig, hutch.herd)}</p>
    </hgroup>
    <p><button class="link" on.click={on.look_up()}>"See in the stud book"</button></p>
    <div>
      <CoatMap shown={chart.of_coat(pig.genes.whorls, pig.coat)} label="Map of the coat"/>
      <Legend/>
    </div>
    <dl class="figures">
      <div>
        <dt>"Longest lock"</dt><dd>"{pig.coat.longest()} of {pig.genes.full_length} mm"</dd>
      </div>
      <div><dt>"Matted locks"</dt><dd>{pig.coat.matted_count()}</dd></div>
      <div><dt>"Braids"</dt><dd>{pig.coat.braids().size}</dd></div>
    </dl>
    for tool in Tool.all {
      if words.grudge(pig, tool) is some(grudge) {
        <p class="memory" class.sore={pig.is_wary_of(tool)}>{grudge}</p>
      }
    }
    <Papers key={pig.id} pig={pig}/>
  </aside>
}
