// A haircut that's taken from one coat, and repeated on another with the scissors.
import ./body { Spot, lock_count }
import ./coat { Coat }
import ./herd { Herd }
import ./lock { Lock, Millimeters }
import ./pig { Memory, Pig }

// It has no room for anything but lengths, so nothing else can be copied.
pub type Haircut { pub readonly lengths: List<Millimeters> }
  claim @lengths.size == lock_count

pub fn Haircut.new(model: Coat) -> Haircut {
  claim every spot in 0..lock_count { result.lengths[spot] == model.locks[spot].length }

  Haircut { lengths: model.locks.map(lock => lock.length) }
}

// Each lock gets a touch of its own, so every rule of trimming by hand holds, and an animal that
// runs out of patience keeps the cuts that it has paid for.
pub fn Haircut.repeat(self, edit animals: Herd, id: Int) {
  claim herd.changes_only(id, old animals, animals)
  claim identical(animals.book, old animals.book)
  claim if old animals.pigs.get(id) is some(was) {
    animals.pigs.get(id) is some(now) and follows_haircut(was, now, self)
  }

  for spot in 0..lock_count {
    invariant herd.changes_only(id, old animals, animals)
    invariant identical(animals.book, old animals.book)
    invariant if old animals.pigs.get(id) is some(was) {
      animals.pigs.get(id) is some(now) and is_cut_up_to(spot, was, now, self)
    }

    invariant if old animals.pigs.get(id) is some(was) {
      animals.pigs.get(id) is some(now) and has_paid_up_to(spot, was, now, self)
    }

    if animals.pigs.get(id) is some(now) {
      proof coat.pull_of_one_snip(now.coat, spot, @lengths[spot])
    }

    animals.groom(id, :trim(Set.of([spot]), @lengths[spot]))
  }
}

// All that a haircut does to an animal.
pub spec fn follows_haircut(was: Pig, now: Pig, cut: Haircut) -> Bool {
  is_cut_up_to(lock_count, was, now, cut) and has_paid_up_to(lock_count, was, now, cut)
}

// It pays for each lock, and leaves exactly when they come to more than its patience.
spec fn has_paid_up_to(reached: Int, was: Pig, now: Pig, cut: Haircut) -> Bool {
  cost = range_list(0, reached).sum(spot => cost_at(spot, was, cut))
  was.is_away
    or (now.is_away == (cost > was.patience) and now.patience == max(was.patience - cost, 0))
}

spec fn is_cut_up_to(reached: Int, was: Pig, now: Pig, cut: Haircut) -> Bool {
  if was.is_away { return now == was }
  blame = Memory { tool: :scissors, age: was.age }
  now.genes == was.genes
    and (now.name, now.age, now.has_had_treat) == (was.name, was.age, was.has_had_treat)
    and (if now.is_away {
      now.memories == was.memories + [blame]
    } else {
      now.memories == was.memories
    })
    and every spot in 0..lock_count {
      (before, after) = (was.coat.locks[spot], now.coat.locks[spot])
      if spot < reached and before.braid is none and before.length > cut.lengths[spot] {
        is_cut_to(before, after, cut.lengths[spot]) or (now.is_away and after == before)
      } else {
        after == before
      }
    }
}

// What trimming just this lock by hand would cost.
spec fn cost_at(spot: Int, was: Pig, cut: Haircut) -> Int {
  lock = was.coat.locks[spot]
  pull = if lock.braid is none { lock.trim_pull(cut.lengths[spot]) } else { 0 }
  if was.is_wary_of(:scissors) { pull * 3 / 2 } else { pull }
}

// It lies as it did, and can only have lost tangle with the hair that was cut off.
spec fn is_cut_to(before: Lock, after: Lock, length: Int) -> Bool {
  after.length == length
    and (after.heading, after.braid) == (before.heading, before.braid)
    and after.tangle <= before.tangle
}

// How many locks a haircut changed, and how many still differ from it, for each reason.
pub data Outcome { changed: Int, too_short: Int, braided: Int, uncut: Int }

pub fn Haircut.outcome(self, before: Coat, after: Coat) -> Outcome {
  claim result.changed == range_list(0, lock_count)
    .count(spot => after.locks[spot].length != before.locks[spot].length)
  claim result.is_match()
    == every spot in 0..lock_count { after.locks[spot].length == @lengths[spot] }

  var outcome = Outcome { changed: 0, too_short: 0, braided: 0, uncut: 0 }
  for spot, lock in after.locks {
    if lock.length != before.locks[spot].length { outcome.changed += 1 }
    if lock.length < @lengths[spot] {
      outcome.too_short += 1
    } else if lock.length > @lengths[spot] {
      if lock.is_loose() { outcome.uncut += 1 } else { outcome.braided += 1 }
    }
  }

  outcome
}

pub fn Outcome.is_match(self) -> Bool { @too_short + @braided + @uncut == 0 }
