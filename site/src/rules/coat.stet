// A coat is a lock of hair at each root. Only this file can change one, and it has just two ways:
// `grow` and `apply`.
import json { Json }
import ./body { Spot, lock_count, neighbors, roots }
import ./flow { Relief }
import ./genes { Genes }
import ./lock { Braid, Lock, Millimeters, growth_per_visit }
import ./touch { Tool, Touch }

pub const fewest_in_braid = 3

pub type Coat { pub readonly locks: List<Lock>, braids_tied: Int = 0 }
  claim @locks.size == lock_count
  // The next braid's number is unused, so a new braid can't merge with an old one.
  claim every lock in @locks {
    if lock.braid is some(braid) { braid.number < @braids_tied }
  }

pub Coat is Json

// A pup is born with one visit's growth, lying as its whorls send it.
pub fn Coat.newborn(genes: Genes) -> Coat {
  headings = flow.natural_headings(genes.whorls)
  locks = List.filled_by(lock_count, spot => Lock {
    length: min(growth_per_visit, full_length_at(spot, genes)),
    heading: headings[spot],
  })

  Coat { locks }
}

pub fn Coat.relief(self) -> List<Relief> { flow.relief_of(@locks.map(lock => lock.heading)) }

pub fn Coat.longest(self) -> Int { @locks.map(lock => lock.length).max() else 0 }

pub fn Coat.matted_count(self) -> Int { @locks.count(lock => lock.is_matted()) }

// Each braid, with the locks that are in it.
pub fn Coat.braids(self) -> Map<Braid, List<Spot>> {
  var braids = Map<Braid, List<Spot>>()
  for spot in 0..lock_count {
    if @locks[spot].braid is some(braid) { braids.get_or_insert(braid, []).push(spot) }
  }

  braids
}

// The time from one visit to the next passes.
pub fn Coat.grow(edit self, genes: Genes) {
  claim every spot in 0..lock_count {
    0 <= @locks[spot].length - old @locks[spot].length <= growth_per_visit
      and @locks[spot].braid == old @locks[spot].braid
  }

  headings = flow.natural_headings(genes.whorls)
  relief = flow.relief_of(headings)
  @locks = List.filled_by(lock_count, spot => {
    @locks[spot].grown(full_length_at(spot, genes), headings[spot], friction_around(spot, relief))
  })
}

// A knot catches the locks beside it, so a mat is a patch and not a line.
fn friction_around(spot: Spot, relief: [Relief]) -> F64 {
  worst_nearby = neighbors[spot].map(other => relief[other].friction).max() else 0.0
  max(relief[spot].friction, 0.7 * worst_nearby)
}

fn full_length_at(spot: Spot, genes: Genes) -> Millimeters {
  (F64(genes.full_length) * roots[spot].fullness()).to_int_clamped(4, 100)
}

pub fn Coat.apply(edit self, touch: Touch) {
  claim locks_follow_touch(old self, self, touch)

  claim if touch is :braid(headings, ribbon) and not old @is_too_thin(touch) {
    // A braid takes just those of the gathered locks that can be braided.
    every spot in 0..lock_count {
      if headings.has(spot) and is_braidable(old @locks[spot]) {
        @locks[spot].braid == Braid { number: old @braids_tied, ribbon }
      } else {
        @locks[spot] == old @locks[spot]
      }
    }
  }

  // Nothing is done to a coat without pulling on it.
  claim every spot in 0..lock_count { @locks[spot] == old @locks[spot] or old @pull_of(touch) > 0 }

  if @is_too_thin(touch) { return }
  @locks = List.filled_by(lock_count, spot => @touched(spot, touch).0)
  if touch is :braid(_, _) { @braids_tied += 1 }
}

// What a touch may do to each lock. This is one part of `pig.follows_touch`.
pub spec fn locks_follow_touch(before: Coat, after: Coat, touch: Touch) -> Bool {
  every spot in 0..lock_count {
    (was, now) = (before.locks[spot], after.locks[spot])
    now.length == length_after(touch, spot, was)
      and keeps_braid(was, now, touch)
      and joins_only_a_new_braid(was, now, before)
      and (now == was or (reaches(touch, spot, was) and touch.tool() == tool_that_makes(was, now)))
  }
}

// No tool makes hair longer, and only the scissors make it shorter.
spec fn length_after(touch: Touch, spot: Spot, was: Lock) -> Int {
  match touch {
    :trim(spots, length) if spots.has(spot) and was.braid is none => min(length, was.length)
    else => was.length
  }
}

// A braided lock can't be taken by another braid, or changed at all, until its own is untied.
spec fn keeps_braid(was: Lock, now: Lock, touch: Touch) -> Bool {
  braid = was.braid else return true
  is_untied = touch is :untie(number) and number == braid.number
  now == if is_untied { Lock { ..was, braid: none } } else { was }
}

// A new braid takes only long, unmatted hair, and shares its number with no older one.
spec fn joins_only_a_new_braid(was: Lock, now: Lock, before: Coat) -> Bool {
  if was.braid is none and now.braid is some(braid) {
    is_braidable(was) and every older in before.locks { older.braid?.number != braid.number }
  }
}

// Claims have their own numbers, so that a slip in `mat_tangle` or `shortest_to_braid` fails them.
spec fn is_braidable(it: Lock) -> Bool { it.braid is none and it.tangle < 50 and it.length >= 35 }

// A tool changes only the locks that it's used on.
spec fn reaches(touch: Touch, spot: Spot, was: Lock) -> Bool {
  match touch {
    :comb(headings) | :braid(headings, _) => headings.has(spot)
    :trim(spots, _) => spots.has(spot)
    :untie(number) => was.braid?.number == number
  }
}

// The tool that an animal would blame is the one that does that kind of thing to hair.
spec fn tool_that_makes(was: Lock, now: Lock) -> Tool {
  if now.length != was.length { return :scissors }
  if now.braid == was.braid { return :comb }
  if now.braid is none { :fingers } else { :ribbon }
}

// How hard a touch would pull, in hundredths of a point of patience.
pub fn Coat.pull_of(self, touch: Touch) -> Int {
  claim result >= 0

  if @is_too_thin(touch) { return 0 }
  List.filled_by(lock_count, spot => @touched(spot, touch).1).sum()
}

// What it costs to trim one lock depends on no other.
pub proof fn pull_of_one_snip(coat: Coat, spot: Spot, length: Millimeters) {
  spec snip = Touch.trim(Set.of([spot]), length)
  claim if coat.pull_of(snip) returns pull {
    pull == if coat.locks[spot].is_loose() { coat.locks[spot].trim_pull(length) } else { 0 }
  }
}

// Whether this is a braid with too few usable locks to plait.
pub fn Coat.is_too_thin(self, touch: Touch) -> Bool {
  :braid(headings, _) = touch else return false
  headings.count((spot, _) => @locks[spot].can_braid()) < fewest_in_braid
}

// What a touch would make of one lock, and how hard it would pull there.
fn Coat.touched(self, spot: Spot, touch: Touch) -> (Lock, Int) {
  before = @locks[spot]
  match touch {
    :comb(headings) if before.is_loose() and headings.get(spot) is some(heading) => {
      (before.combed(heading), before.comb_pull(heading))
    }
    :trim(spots, length) if before.is_loose() and spots.has(spot) => {
      (before.trimmed(length), before.trim_pull(length))
    }
    :braid(headings, ribbon) if before.can_braid() and headings.get(spot) is some(heading) => {
      braid = Braid { number: @braids_tied, ribbon }
      (Lock { ..before, heading, braid }, before.braid_pull())
    }
    :untie(number) if before.is_in(number) => (Lock { ..before, braid: none }, lock.untie_pull)
    else => (before, 0)
  }
}
