// What a pair's pups might be like. These are only samples, and a real litter has its own luck.
import fields
import ./coat { Coat }
import ./genes { Genes, Source }
import ./studbook { Parents }
import ./styles

const visits_to_grow = 3
pub const imagined_pups = 1000

pub data Daydream { genes: Genes, coat: Coat }

// A pup that this pair could have, grown up and never groomed.
pub fn daydream(mother: Genes, father: Genes, luck: Int) -> Daydream {
  pup = genes.inherit(mother, father, luck).genes
  var grown = Coat.newborn(pup)
  for _ in 0..visits_to_grow { grown.grow(pup) }
  Daydream { genes: pup, coat: grown }
}

pub table Goal | label: Str         | outcome: Str {
  mohawk       | "Permanent mohawk" | "a permanent mohawk"
  five_whorls  | "Five whorls"      | "five whorls or more"
  long_coat    | "80 mm coat"       | "a coat that grows to 80 mm or more"
}

fn Goal.is_met_by(self, pup: Genes) -> Bool {
  match self {
    :mohawk => styles.has_born_ridge(pup)
    :five_whorls => pup.whorls.size >= 5
    :long_coat => pup.full_length >= 80
  }
}

// How many of a pair's imagined pups meet each goal, and get each of the parents' whorls.
pub type Odds { meeting: Map<Goal, Int> = Map(), heirs: Map<Source, Int> = Map() }

// The same pups are imagined every time, so a pair's figures never change.
pub fn Odds.new(mother: Genes, father: Genes) -> Odds {
  var odds = Odds {}
  for luck in 0..imagined_pups {
    pup = genes.inherit(mother, father, luck)
    for source in pup.sources.filter_map(it => it) { odds.heirs.get_or_insert(source, 0) += 1 }
    for goal in Goal.all {
      if goal.is_met_by(pup.genes) { odds.meeting.get_or_insert(goal, 0) += 1 }
    }
  }

  odds
}

pub fn Odds.pups_meeting(self, goal: Goal) -> Int { @meeting.get(goal) else 0 }

// To the nearest whole percent.
pub fn Odds.percent_with(self, whorl: Source) -> Int {
  ((@heirs.get(whorl) else 0) * 100 + imagined_pups / 2) / imagined_pups
}

pub data RankedPair { pair: Parents, pups: Int }
pub RankedPair is fields.Fields

// The highest figure is first. Ties go by the sow's order of arrival, and then the boar's.
pub fn best_pairs(odds: Map<Parents, Odds>, goal: Goal) -> List<RankedPair> {
  claim is_permutation(result, odds.map((pair, it) => RankedPair {
    pair,
    pups: it.pups_meeting(goal),
  }))

  claim every place in 1..result.size { may_precede(result[place - 1], result[place]) }

  rows = odds.map((pair, it) => RankedPair { pair, pups: it.pups_meeting(goal) })
  rows.sorted_by(row => (-row.pups, row.pair.mother, row.pair.father))
}

spec fn may_precede(upper: RankedPair, lower: RankedPair) -> Bool {
  if upper.pups != lower.pups { return upper.pups > lower.pups }
  if upper.pair.mother != lower.pair.mother { return upper.pair.mother < lower.pair.mother }
  upper.pair.father <= lower.pair.father
}
