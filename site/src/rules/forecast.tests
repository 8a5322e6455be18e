import ./founders
import ./genes { Side }
import ./samples { biscuit, clementine, pepper, truffle }

const founding_genes = founders.founders().map(it => it.genes)

fn odds_of(mother: Int, father: Int) -> Odds {
  Odds(founding_genes[mother], founding_genes[father])
}

fn Odds.figures(self) -> List<Int> { Goal.all.map(goal => @pups_meeting(goal)) }

fn Odds.shares(self, side: Side, whorls: Size) -> List<Int> {
  List.filled_by(whorls, index => @percent_with(Source { side, index }))
}

// The imagined pups are the same each time, so these counts out of 1,000 are exact.
test "the founders' odds of a mohawk, five whorls and a long coat" {
  expect odds_of(clementine, biscuit).figures() == [0, 3, 376]
  expect odds_of(clementine, truffle).figures() == [0, 19, 0]
  expect odds_of(pepper, biscuit).figures() == [0, 0, 464]
  expect odds_of(pepper, truffle).figures() == [173, 0, 0]
}

test "cousins' look-alike whorls share the pups five to three" {
  pigs = samples.herd_with_cousins().pigs
  (some(sow), some(boar)) = (pigs.get(7), pigs.get(11)) else panic("a cousin is missing")
  odds = Odds(sow.genes, boar.genes)
  (hers, his) = (odds.shares(:mother, 1)[0], odds.shares(:father, 1)[0])
  expect 60 <= hers <= 65 and 35 <= his <= 40
}

test "a share is rounded to the nearest percent" {
  heirs = Map.of([0, 1, 2], index => (Source { side: :mother, index }, [494, 495, 1000][index]))
  expect Odds { heirs }.shares(:mother, 4) == [49, 50, 100, 0]
}

test "ties go by the sow and then the boar, whatever order the pairs come in" {
  var odds = Map<Parents, Odds>()
  for (mother, father, pups) in [(10, 1, 0), (2, 11, 0), (12, 3, 5), (2, 3, 0)] {
    odds[Parents { mother, father }] = Odds { meeting: Map.of([Goal.mohawk], goal => (goal, pups)) }
  }

  expect best_pairs(odds, :mohawk).map(it => (it.pair.mother, it.pair.father))
    == [(12, 3), (2, 3), (2, 11), (10, 1)]
}
