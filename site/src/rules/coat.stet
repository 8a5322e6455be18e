// A coat is a lock of hair at each root. Only this file can change one.
import json { Json }
import ./body { Heading, Spot, lock_count, neighbors, roots }
import ./flow { Relief }
import ./genes { Genes }

// The most that a lock grows from one visit to the next.
pub const growth_per_visit = 14

// A lock that's this tangled is a mat.
pub const mat_tangle = 50

pub type Millimeters = Int where 0 <= it <= 100
pub type Tangle = Int where 0 <= it <= 100

pub data Lock { length: Millimeters, heading: Heading, tangle: Tangle = 0 }

// A saved coat has hundreds of locks, so their fields get short names.
pub Lock is Json {
  length as "l"
  heading as "h"
  tangle as "t"
}

pub fn Lock.is_matted(self) -> Bool { @tangle >= mat_tangle }

pub type Coat { pub readonly locks: List<Lock> }
  claim @locks.size == lock_count

pub Coat is Json

// A pup is born with one visit's growth, lying as its whorls send it.
pub fn Coat.newborn(genes: Genes) -> Coat {
  headings = flow.natural_headings(genes.whorls)
  locks = List.filled_by(lock_count, spot => Lock {
    length: min(growth_per_visit, full_length_at(spot, genes)),
    heading: headings[spot],
  })

  Coat { locks }
}

pub fn Coat.relief(self) -> List<Relief> { flow.relief_of(@locks.map(lock => lock.heading)) }

pub fn Coat.matted_count(self) -> Int { @locks.count(lock => lock.is_matted()) }

// The time from one visit to the next passes. Hair lengthens, falls most of the way back to where
// the whorls send it, and knots where their flows rub.
pub fn Coat.grow(edit self, genes: Genes) {
  claim every spot in 0..lock_count {
    0 <= @locks[spot].length - old @locks[spot].length <= growth_per_visit
  }

  headings = flow.natural_headings(genes.whorls)
  relief = flow.relief_of(headings)
  @locks = List.filled_by(lock_count, spot => {
    @locks[spot].grown(full_length_at(spot, genes), headings[spot], friction_around(spot, relief))
  })
}

fn Lock.grown(self, full_length: Millimeters, natural: Heading, friction: F64) -> Lock {
  length = max(@length, min(@length + growth_per_visit, full_length))
  knots = ((0.03 + 0.4 * friction) * F64(length)).to_int_clamped(0, 100)
  Lock {
    length,
    heading: flow.turned(natural, @heading, 25),
    tangle: min(@tangle + knots, most_tangle(length)),
  }
}

// A knot catches the locks beside it, so a mat is a patch and not a line.
fn friction_around(spot: Spot, relief: [Relief]) -> F64 {
  worst_nearby = neighbors[spot].map(other => relief[other].friction).max() else 0.0
  max(relief[spot].friction, 0.7 * worst_nearby)
}

fn full_length_at(spot: Spot, genes: Genes) -> Millimeters {
  (F64(genes.full_length) * roots[spot].fullness()).to_int_clamped(4, 100)
}

// Short hair has nothing to knot with.
fn most_tangle(length: Millimeters) -> Tangle { ((length - 12) * 3).clamp(0, 100) }
