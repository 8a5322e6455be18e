// What a guinea pig is born with, and how it's passed on. Nothing here knows about coats or tools,
// so nothing that's done to a coat can reach a pup.
import json { Json }
import random { Rng }

pub const most_whorls = 6

// A pup's whorl is at most this far from where its parent's was, in each coordinate.
pub const most_drift = 3

// A burst sends hair straight out from its center.
pub table Spin | label: Str         | degrees: F64 {
  clockwise    | "clockwise"        | -52.0
  counter      | "counterclockwise" | 52.0
  burst        | "burst"            | 0.0
}

// Hundredths of the way from the nose to the rump.
pub type Along = Int where 22 <= it <= 90

// Degrees from the spine, positive on the animal's right.
pub type Around = Int where -95 <= it <= 95

// How many millimeters away a whorl still turns the hair.
pub type Reach = Int where 25 <= it <= 70

pub data Whorl { along: Along, around: Around, spin: Spin, reach: Reach }

pub type Fur = ginger | gold | cream | white | silver | lilac | chocolate | black
pub type Pattern = solid | dutch | patched | blazed

// The millimeters to which the longest locks grow.
pub type FullLength = Int where 30 <= it <= 100

// How much pulling an animal puts up with between two visits, where 100 is usual.
pub type Temper = Int where 70 <= it <= 140

pub data Genes {
  whorls: List<Whorl>,
  full_length: FullLength,
  temper: Temper,
  fur: Fur,
  second_fur: Fur,
  pattern: Pattern,

  // This decides where a patched coat's patches fall.
  patch_seed: u16,
} where 1 <= whorls.size <= most_whorls

pub Genes is Json

pub type Side = mother | father

// The whorl that a pup's came from, by its position among that parent's.
pub data Source { side: Side, index: Size }

// There's a source for each whorl, which is none if it wasn't recorded.
pub data Pup { genes: Genes, sources: List<Source?> } where sources.size == genes.whorls.size

pub fn without_sources(genes: Genes) -> Pup { Pup { genes, sources: genes.whorls.map(_ => none) } }

// Claims judge a pup by this, so it has its own number and doesn't follow `most_drift`.
pub fn Whorl.takes_after(self, parent: Whorl) -> Bool {
  @spin == parent.spin
    and @reach == parent.reach
    and (@along - parent.along).abs() <= 3
    and (@around - parent.around).abs() <= 3
}

pub spec fn has_whorls_from(pup: Genes, mother: Genes, father: Genes) -> Bool {
  every whorl in pup.whorls {
    mother.whorls.any(it => whorl.takes_after(it)) or father.whorls.any(it => whorl.takes_after(it))
  }
}

// Whether each whorl takes after the one that's given as its source.
pub fn fits_sources(
  whorls: [Whorl],
  sources: [Source?],
  mothers: [Whorl],
  fathers: [Whorl],
) -> Bool {
  sources.size == whorls.size and every index in 0..whorls.size {
    fits_source(whorls[index], sources[index], mothers, fathers)
  }
}

fn fits_source(whorl: Whorl, recorded: Source?, mothers: [Whorl], fathers: [Whorl]) -> Bool {
  source = recorded else return true
  parents = if source.side == :mother { mothers } else { fathers }
  source.index < parents.size and whorl.takes_after(parents[source.index])
}

// One pup. Each of its parents' whorls has an even chance of being passed on, if there's room for
// it, and the mother's get the first claim to that.
pub fn inherit(mother: Genes, father: Genes, luck: Int) -> Pup {
  claim has_whorls_from(result.genes, mother, father)
  claim every source in result.sources { source is not none }
  claim fits_sources(result.genes.whorls, result.sources, mother.whorls, father.whorls)

  var rng = random.new(luck)
  var whorls = List<Whorl>(), sources = List<Source?>()
  pass_on(:mother, mother.whorls, edit whorls, edit sources, edit rng)
  pass_on(:father, father.whorls, edit whorls, edit sources, edit rng)
  if whorls.is_empty() {
    side = either(Side.mother, Side.father, edit rng)
    parent = if side == :mother { mother } else { father }
    index = rng.below(parent.whorls.size)
    whorls.push(drifted(parent.whorls[index], edit rng))
    sources.push(Source { side, index })
  }

  // The colors come one from each parent, in either order.
  (fur, second_fur) = (
    either(mother.fur, mother.second_fur, edit rng),
    either(father.fur, father.second_fur, edit rng),
  )
  is_swapped = rng.chance(0.5)
  genes = Genes {
    whorls,
    full_length: (blend(mother.full_length, father.full_length, edit rng)).clamp(30, 100),
    temper: (blend(mother.temper, father.temper, edit rng)).clamp(70, 140),
    fur: if is_swapped { second_fur } else { fur },
    second_fur: if is_swapped { fur } else { second_fur },
    pattern: either(mother.pattern, father.pattern, edit rng),
    patch_seed: u16.wrap(rng.next()),
  }

  Pup { genes, sources }
}

// The genes of an animal whose parents nobody knows.
pub fn foundling(luck: Int) -> Genes {
  var rng = random.new(luck)
  var whorls: List<Whorl> = [any_whorl(edit rng)]
  for _ in 0..rng.between(1, 3) {
    whorl = any_whorl(edit rng)
    if has_room_for(whorls, whorl) { whorls.push(whorl) }
  }

  furs = rng.sample(Fur.all, 2)
  Genes {
    whorls,
    full_length: rng.between(35, 95),
    temper: rng.between(70, 130),
    fur: furs[0],
    second_fur: furs[1],
    pattern: Pattern.all[rng.below(Pattern.all.size)],
    patch_seed: u16.wrap(rng.next()),
  }
}

fn pass_on(
  side: Side,
  parents: [Whorl],
  edit whorls: List<Whorl>,
  edit sources: List<Source?>,
  edit rng: Rng,
) {
  for index, parent in parents {
    whorl = drifted(parent, edit rng)
    if rng.chance(0.5) and has_room_for(whorls, whorl) {
      whorls.push(whorl)
      sources.push(Source { side, index })
    }
  }
}

// Two whorls can't share a patch of skin.
fn has_room_for(whorls: [Whorl], whorl: Whorl) -> Bool {
  whorls.size < most_whorls
    and whorls.all(
      it => (it.along - whorl.along).abs() > 9 or (it.around - whorl.around).abs() > 30
    )
}

fn drifted(whorl: Whorl, edit rng: Rng) -> Whorl {
  Whorl {
    ..whorl,
    along: (whorl.along + rng.between(-most_drift, most_drift)).clamp(22, 90),
    around: (whorl.around + rng.between(-most_drift, most_drift)).clamp(-95, 95),
  }
}

fn any_whorl(edit rng: Rng) -> Whorl {
  Whorl {
    along: rng.between(24, 86),
    around: rng.between(-85, 85),
    spin: Spin.all[rng.below(Spin.all.size)],
    reach: rng.between(35, 65),
  }
}

fn either<T: Copy>(one: T, other: T, edit rng: Rng) -> T {
  if rng.chance(0.5) { one } else { other }
}

// Somewhere between the parents or a little beyond, so that a line can be bred for a trait.
fn blend(one: Int, other: Int, edit rng: Rng) -> Int {
  rng.between(min(one, other) - 6, max(one, other) + 6)
}
