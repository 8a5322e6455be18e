import icons { Icon }
import ../rules/pig { Pig }
import ../state/hutch
import ./words

pub view Patience(pig: Pig) {
  live mood = words.mood_of(pig)
  live left = words.points(pig.patience)

  <div class="patience" data-mood={@mood.name}>
    <p>
      <strong role="status">{@mood.label}</strong>
      <span id="patience">"Patience {@left} of {pig.genes.temper}"</span>
    </p>
    <div class="track" aria-hidden="true">
      <div style.width="{pig.patience * 100 / pig.full_patience()}%"></div>
    </div>
    <button
      class="small"
      data-tip="Gives back up to 30 patience, once between visits"
      disabled={not pig.wants_treat()}
      on.click={hutch.give_treat(pig.id)}
    >
      <Icon name={icons.leaf}/>
      if pig.has_had_treat { "Parsley eaten" } else { "Offer parsley" }
    </button>
  </div>
}
