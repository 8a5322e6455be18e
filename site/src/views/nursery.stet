// Where pairs are chosen for the next litter.
import icons { Icon }
import widgets/toasts
import ../rules/forecast { Goal, Odds }
import ../rules/genes { Genes, Source }
import ../rules/herd { Litter }
import ../rules/pig { Pig, Sex }
import ../rules/studbook { Parents }
import ../state/hutch
import ./best_pairs { BestPairs }
import ./coat_map { Legend }
import ./likeness { Likeness, Sketch }
import ./whorl_map { WhorlMap }
import ./words

var mother_id: Int? = none
var father_id: Int? = none

live mother = candidate(:sow, @mother_id)
live father = candidate(:boar, @father_id)

fn candidates(sex: Sex) -> List<Pig> { hutch.herd.pigs.values().filter(pig => pig.sex == sex) }

// The first of its sex stands in until one is chosen, or if the chosen one has left.
fn candidate(sex: Sex, id: Int?) -> Pig? {
  candidates(sex).first_where(pig => pig.id == id) else candidates(sex).first()
}

fn choose_pair(pair: Parents) {
  @mother_id = pair.mother
  @father_id = pair.father
  Window.scroll_into_view("next-litter")
}

pub view Nursery() {
  live mothers_genes = @mother?.genes
  live fathers_genes = @father?.genes
  live odds: Odds? = if @mothers_genes is some(hers) and @fathers_genes is some(his) {
    Odds(hers, his)
  } else {
    none
  }

  <p class="shortcut">
    "Not sure who to pair? See the " <a href="#best-pairs">"Best pairs"</a> " below."
  </p>
  <div class="nursery">
    <Parent sex={:sow} chosen={@mother} odds={@odds} on.choose={@mother_id = value}/>
    <Parent sex={:boar} chosen={@father} odds={@odds} on.choose={@father_id = value}/>
    <section class="panel" id="next-litter" aria-label="The next litter">
      <h2>"The next litter"</h2>
      if @mother is some(sow) and @father is some(boar) and @odds is some(odds) {
        <Figures sow={sow.name} boar={boar.name} odds={odds}/>
      }
      if hutch.herd.litter is some(litter) {
        <Expecting litter={litter}/>
      } else if @mother is some(sow) and @father is some(boar) {
        <Pairing sow={sow} boar={boar}/>
      } else {
        <p>"A litter takes a sow and a boar. Adopt the one that’s missing."</p>
      }
      <p class="muted" id="room">
        "The hutch holds {hutch.herd.pigs.size} of {herd.capacity}. {words.room(hutch.herd.room())}"
      </p>
    </section>
  </div>
  <BestPairs mother_id={@mother?.id} father_id={@father?.id} on.choose={choose_pair(value)}/>
}

view Parent(sex: Sex, chosen: Pig?, odds: Odds?, on.choose: Int) {
  fn adopt() {
    newcomer = hutch.adopt(sex) else return
    on.choose(newcomer.id)
    toasts.show("{newcomer.name} has moved in from the rescue.")
  }

  <section class="panel" aria-label="The {sex.name}">
    <header>
      <h2>
        if sex == :sow { "Mother" } else { "Father" }
      </h2>
      <button class="small" disabled={hutch.herd.room() < 1} on.click={adopt()}>
        <Icon name={icons.plus}/>
        "Adopt a {sex.name}"
      </button>
    </header>
    <div class="candidates">
      for pig in candidates(sex) {
        <button
          class="plain tile"
          aria-label={pig.name}
          aria-pressed={chosen?.id == pig.id}
          on.click={on.choose(pig.id)}
        >
          <Likeness pig={pig}/>
          {pig.name}
        </button>
      }
    </div>
    if chosen is some(pig) {
      <div>
        <WhorlMap name={pig.name} whorls={pig.genes.whorls}/>
        <Legend is_of_whorls/>
      </div>
      if odds is some(known) { <Shares parent={pig} odds={known}/> }
      <p class="traits">
        "{words.introduction(pig, hutch.herd)}. Its coat grows to {pig.genes.full_length} mm, and its patience is {pig.genes.temper}."
      </p>
    } else {
      <p class="muted">"There’s no {sex.name} in the herd."</p>
    }
  </section>
}

view Shares(parent: Pig, odds: Odds) {
  <dl class="shares" aria-label="Imagined pups that get each whorl">
    for index, whorl in parent.genes.whorls key index {
      source = Source { side: if parent.sex == :sow { :mother } else { :father }, index }
      <dt>{words.whorl(index, whorl)}</dt>
      <dd><strong>"{odds.percent_with(source)}%"</strong>" of pups"</dd>
    }
  </dl>
}

view Figures(sow: Str, boar: Str, odds: Odds) {
  <div id="odds">
    <p>"Of {forecast.imagined_pups.with_commas()} imagined pups of {sow} and {boar}:"</p>
    <ul>
      for goal in Goal.all {
        <li>
          <strong>{odds.pups_meeting(goal).with_commas()}</strong>" would have {goal.outcome}"
        </li>
      }
    </ul>
  </div>
}

view Pairing(sow: Pig, boar: Pig) {
  live obstacle = hutch.herd.obstacle_to_pairing(sow.id, boar.id)

  <p>
    "Each whorl on these maps has about an even chance of reaching a pup, whatever you’ve done to the coat over it. If two would share a patch of skin, or there’d be more than six, the mother’s come first."
  </p>
  <Daydreams mother={sow.genes} father={boar.genes}/>
  <button
    class="primary pair"
    disabled={@obstacle is not none}
    on.click={hutch.pair(sow.id, boar.id)}
  >
    <Icon name={icons.heart}/>
    "Pair {sow.name} and {boar.name}"
  </button>
  if @obstacle is some(obstacle) { <p class="alert warning">{obstacle.reason}</p> }
}

view Daydreams(mother: Genes, father: Genes) {
  var first_luck = 0

  <header>
    <h3>"Their pups might grow up like this"</h3>
    <button class="ghost small" on.click={@first_luck += 4}>"Imagine more"</button>
  </header>
  <div class="daydreams">
    for index in 0..4 {
      pup = forecast.daydream(mother, father, @first_luck + index)
      <Sketch genes={pup.genes} coat={pup.coat} label="A possible pup"/>
    }
  </div>
}

view Expecting(litter: Litter) {
  <p class="alert success" role="status">
    "{words.couple(litter.parents, hutch.herd)} are expecting three pups at the next visit."
  </p>
}
