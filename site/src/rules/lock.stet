// One lock of hair, what each tool makes of it, and how hard that pulls.
//
// A pull is in hundredths of a point of patience.
import json { Json }
import ./body { Heading }
import ./flow

// The most that a lock grows from one visit to the next.
pub const growth_per_visit = 14

// A lock that's this tangled is a mat.
pub const mat_tangle = 50

pub const shortest_to_braid = 35

pub type Millimeters = Int where 0 <= it <= 100
pub type Tangle = Int where 0 <= it <= 100
pub type Ribbon = red | yellow | teal | violet
pub data Braid { number: Int, ribbon: Ribbon }

// A lock names the braid that it's in, so there's no way to write one that's in two.
pub data Lock { length: Millimeters, heading: Heading, tangle: Tangle = 0, braid: Braid? = none }

// A saved coat has hundreds of locks, so their fields get short names.
pub Lock is Json {
  length as "l"
  heading as "h"
  tangle as "t"
  braid as "b"
}

pub fn Lock.is_matted(self) -> Bool { @tangle >= mat_tangle }
pub fn Lock.is_loose(self) -> Bool { @braid is none }
pub fn Lock.is_in(self, number: Int) -> Bool { @braid is some(braid) and braid.number == number }

pub fn Lock.can_braid(self) -> Bool {
  @is_loose() and not @is_matted() and @length >= shortest_to_braid
}

// Hair lengthens, falls most of the way back to its natural heading, and knots where it's rubbed. A
// braid keeps its locks as they were tied.
pub fn Lock.grown(self, full_length: Millimeters, natural: Heading, friction: F64) -> Lock {
  length = max(@length, min(@length + growth_per_visit, full_length))
  if not @is_loose() { return Lock { ..self, length } }
  knots = ((0.03 + 0.4 * friction) * F64(length)).to_int_clamped(0, 100)
  Lock {
    length,
    heading: flow.turned(natural, @heading, 25),
    tangle: min(@tangle + knots, most_tangle(length)),
  }
}

// A mat has to be worked loose before it will turn.
pub fn Lock.combed(self, toward: Heading) -> Lock {
  heading = if @is_matted() { @heading } else { flow.turned(@heading, toward, 50) }
  Lock { ..self, heading, tangle: max(@tangle - 9, 0) }
}

// Combing pulls more in a tangle, against the grain and in long hair.
pub fn Lock.comb_pull(self, toward: Heading) -> Int {
  1 + @tangle / 4 + flow.turn_between(@heading, toward).abs() * (@length + 20) / 2500
}

pub fn Lock.trimmed(self, length: Millimeters) -> Lock {
  if @length <= length { return self }
  Lock { ..self, length, tangle: min(@tangle, most_tangle(length)) }
}

pub fn Lock.trim_pull(self, length: Millimeters) -> Int {
  if @length <= length { 0 } else { 6 + @tangle / 10 }
}

pub fn Lock.braid_pull(self) -> Int { 10 + @length / 4 + @tangle / 2 }

pub const untie_pull = 15

// Short hair has nothing to knot with.
fn most_tangle(length: Millimeters) -> Tangle { ((length - 12) * 3).clamp(0, 100) }
