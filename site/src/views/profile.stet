import ../rules/pig { Pig }
import ../rules/touch { Tool }
import ./words

// The card beside the table, which says who is on it.
pub view Profile(pig: Pig) {
  <aside class="panel" aria-label="About {pig.name}">
    <hgroup>
      <h2>{pig.name}</h2>
      <p>{words.introduction(pig)}</p>
    </hgroup>
    for tool in Tool.all {
      if words.grudge(pig, tool) is some(grudge) {
        <p class="memory" class.sore={pig.is_wary_of(tool)}>{grudge}</p>
      }
    }
  </aside>
}
