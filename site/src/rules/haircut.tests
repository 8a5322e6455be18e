import ./change { Change }
import ./samples { back, biscuit, clementine, everywhere, pepper }

const founded = Herd()

fn pig_in(animals: Herd, id: Int) -> Pig { animals.pigs.get(id) else panic("it isn't in the herd") }

fn cut_of(animals: Herd, id: Int) -> Haircut { Haircut(pig_in(animals, id).coat) }

fn all_over(length: Millimeters) -> Haircut { Haircut { lengths: List.filled(lock_count, length) } }

fn give(edit animals: Herd, id: Int, cut: Haircut) -> Outcome {
  before = copy pig_in(animals, id).coat
  expect Change.repeat_haircut(id, cut).make(edit animals).is_empty()
  cut.outcome(before, pig_in(animals, id).coat)
}

fn matching(changed: Int) -> Outcome { Outcome { changed, too_short: 0, braided: 0, uncut: 0 } }

fn after_visits(count: Int) -> Herd {
  var animals = founded
  for _ in 0..count { _ = animals.rest() }
  animals
}

test "a week's growth is cut back, and the same haircut again is free" {
  var animals = after_visits(1)
  expect give(edit animals, biscuit, cut_of(founded, biscuit)) == matching(560)
  once = copy animals
  expect give(edit animals, biscuit, cut_of(founded, biscuit)) == matching(0) and animals == once
}

test "hair that's shorter than the haircut's stays short, and costs nothing" {
  var animals = founded
  outcome = give(edit animals, clementine, cut_of(founded, biscuit))
  expect outcome == Outcome { ..matching(0), too_short: 720 } and animals == founded
  expect not outcome.is_match()
}

test "a braid is neither cut nor untied, and spoils the match only if its length differs" {
  var animals = after_visits(1)
  animals.groom(biscuit, samples.braid_of(back[..5], :red))
  braided = copy pig_in(animals, biscuit).coat
  expect give(edit animals, biscuit, Haircut(braided)) == matching(0)
  outcome = give(edit animals, biscuit, cut_of(founded, biscuit))
  expect outcome == Outcome { ..matching(555), braided: 5 } and not outcome.is_match()
  expect back[..5].all(spot => pig_in(animals, biscuit).coat.locks[spot] == braided.locks[spot])
}

test "an animal that runs out of patience leaves partway, and the rest costs more when it's back" {
  var animals = after_visits(1)
  while pig_in(animals, biscuit).patience >= 6 * lock_count {
    animals.groom(biscuit, :comb(Map.of(back, spot => (spot, 180))))
  }

  outcome = give(edit animals, biscuit, all_over(3))
  gone = copy pig_in(animals, biscuit)
  expect 0 < outcome.changed < 720 and outcome.uncut == 720 - outcome.changed
  expect everywhere.all(spot => (gone.coat.locks[spot].length == 3) == (spot < outcome.changed))
  expect gone.is_away and gone.memories == [Memory { tool: :scissors, age: 4 }]
  expect give(edit animals, biscuit, all_over(2)).changed == 0 and pig_in(animals, biscuit) == gone

  _ = animals.rest()
  var one_snip = cut_of(animals, biscuit)
  one_snip.lengths[0] = 1
  expect give(edit animals, biscuit, one_snip) == matching(1)
  expect pig_in(animals, biscuit).patience == 13_500 - 9
}

test "a haircut for an animal that has left the herd changes nobody" {
  var animals = founded
  all_over(5).repeat(edit animals, 4)
  expect animals == founded
}

// A repeated haircut as README.md describes it, worked out on plain numbers. Returns the lengths
// that are left, the patience, and whether the animal walked away.
fn model(was: Pig, wanted: [Millimeters]) -> (List<Millimeters>, Int, Bool) {
  var lengths = was.coat.locks.map(lock => lock.length), patience = was.patience
  if was.is_away { return (lengths, patience, true) }
  for spot, lock in was.coat.locks {
    if lock.braid is not none or lock.length <= wanted[spot] { continue }
    cost = (6 + lock.tangle / 10) * (if was.is_wary_of(:scissors) { 3 } else { 2 }) / 2
    if cost > patience { return (lengths, 0, true) }
    patience -= cost
    lengths[spot] = wanted[spot]
  }

  (lengths, patience, false)
}

type Step = visit | braid | scrub | crop
type Steps = List<Step> where it.size <= 5
type Pattern = List<Millimeters> where 1 <= it.size <= 7

test "a haircut agrees with a plain model, whatever came before" (steps: Steps, pattern: Pattern) {
  set_time_limit(120s)
  var animals = founded
  for step in steps {
    match step {
      :visit => _ = animals.rest()
      :braid => animals.groom(pepper, samples.braid_of(back[..20], :red))
      :scrub => animals.groom(pepper, :comb(Map.of(everywhere, spot => (spot, 180))))
      :crop => animals.groom(pepper, :trim(Set.of(everywhere), 40))
    }
  }

  cut = Haircut { lengths: List.filled_by(lock_count, spot => pattern[spot % pattern.size]) }
  expected = model(pig_in(animals, pepper), cut.lengths)
  cut.repeat(edit animals, pepper)
  now = pig_in(animals, pepper)
  expect (Haircut(now.coat).lengths, now.patience, now.is_away) == expected
}
