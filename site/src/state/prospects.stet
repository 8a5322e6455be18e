// The odds of each suitable pair, which are worked out on other cores so that the page stays free.
import worker
import ../rules/forecast { Odds }
import ../rules/genes { Genes }
import ../rules/studbook { Parents }
import ./hutch

// Odds are kept by genes and not by id, since an id means another animal in a new game.
pub data Cross { mother: Genes, father: Genes }

var known = Map<Cross, Odds>()

pub live crosses: Map<Parents, Cross> = Map.of(hutch.herd.suitable_pairs(), pair => {
  (pair, Cross { mother: genes_of(pair.mother), father: genes_of(pair.father) })
})

// This is none until every pair's are known.
pub live odds: Map<Parents, Odds>? = all_odds()

fn genes_of(id: Int) -> Genes {
  hutch.herd.pigs.get(id)?.genes else panic("a suitable pair is in the herd")
}

fn all_odds() -> Map<Parents, Odds>? {
  var found = Map<Parents, Odds>()
  for pair, cross in @crosses { found[pair] = try @known.get(cross) }
  found
}

pub fn bring_up_to_date() {
  wanted = @crosses.values()
  @known.retain((cross, _) => wanted.has(cross))
  for cross in wanted {
    if not @known.has(cross) { work_out(cross) }
  }
}

action work_out(cross: Cross) {
  skip if running for cross

  // A worker's script may not load, as when the page has gone offline.
  found = await worker.run(() => Odds(cross.mother, cross.father))
  @known[cross] = found else Odds(cross.mother, cross.father)
}
