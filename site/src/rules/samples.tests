// Animals, coats and herds for other tests to work on.
import json
import ./body { Spot }
import ./coat { Coat }
import ./genes { Genes, Whorl }
import ./herd { Herd }
import ./lock { Ribbon }
import ./pig { ParentV1, Pig }
import ./touch { Touch }
import ./herd_v1

// The founders' ids.
pub const clementine = 0
pub const biscuit = 1
pub const pepper = 2
pub const truffle = 3

pub const everywhere = body.spots_where(_ => true)
pub const back = body.spots_where(root => root.around.abs() < 30.0 and 0.45 < root.along < 0.75)

pub fn genes_with(whorls: List<Whorl>, full_length: genes.FullLength = 70) -> Genes {
  require 1 <= whorls.size <= genes.most_whorls

  Genes {
    whorls,
    full_length,
    temper: 100,
    fur: :ginger,
    second_fur: :white,
    pattern: :solid,
    patch_seed: 0,
  }
}

// One small whorl, low on a hip, leaves the rest of the coat smooth.
pub const smooth = genes_with([Whorl { along: 88, around: 95, spin: :burst, reach: 25 }])

// These whorls' flows brush past each other along the spine.
pub const knotty = genes_with([
  Whorl { along: 60, around: -50, spin: :clockwise, reach: 65 },
  Whorl { along: 60, around: 50, spin: :clockwise, reach: 65 },
])

pub fn coat_after(visits: Int, genes: Genes) -> Coat {
  var grown = Coat.newborn(genes)
  for _ in 0..visits { grown.grow(genes) }
  grown
}

pub fn pig_after(visits: Int, genes: Genes) -> Pig {
  var grown = Pig(1, "Sample", :sow, genes)
  for _ in 0..visits { grown.rest() }
  grown
}

pub fn braid_of(spots: [Spot], ribbon: Ribbon) -> Touch {
  :braid(Map.of(spots, spot => (spot, 0)), ribbon)
}

// Pairs two animals and lets three visits pass. Returns their grown daughter and son, and a third.
pub fn raise_litter(edit animals: Herd, mother: Int, father: Int, luck: u32) -> List<Int> {
  expect animals.obstacle_to_pairing(mother, father) is none
  animals.pair(mother, father, luck)
  pups = animals.rest()
  for _ in 0..2 { _ = animals.rest() }
  pups
}

// The text that the version before the stud book saved for this herd, if nobody was renamed.
pub fn as_v1_save(animals: Herd) -> Text {
  pigs = animals.pigs.map((id, pig) => {
    parents: List<ParentV1> = match animals.book.parents_of(id) {
      some(it) => [as_parent(animals, it.mother), as_parent(animals, it.father)]
      none => []
    }

    "[{id},\{\"parents\":{json.encode(parents)},{json.encode(pig)[1..]}]"
  })

  litter = animals.litter.map(it => {
    json.encode_raw(herd_v1.LitterV1 {
      mother: as_parent(animals, it.parents.mother),
      father: as_parent(animals, it.parents.father),
      pups: it.pups.map(pup => pup.genes),
    })
  })

  "\{\"pigs\":[{pigs.join(",")}],\"litter\":{litter?.json() else "null"},\"next_id\":{animals.book.entries.size}\}"
}

fn as_parent(animals: Herd, id: Int) -> ParentV1 { ParentV1 { id, name: animals.name_of(id) } }

// Raises the first litter that's wanted, and keeps only its daughter and son.
fn raise_heirs(
  edit animals: Herd,
  mother: Int,
  father: Int,
  is_wanted: fn(List<genes.Pup>) -> Bool,
) -> (Int, Int) {
  (some(sow), some(boar)) =
    (animals.pigs.get(mother), animals.pigs.get(father)) else panic("a parent is missing")
  var luck: u32 = 0
  while not is_wanted(herd.pups_of(sow.genes, boar.genes, luck)) { luck += 1 }
  pups = raise_litter(edit animals, mother, father, luck)
  animals.rehome(pups[2])
  (pups[0], pups[1])
}

// Pepper's daughter 4 and son 5 have the cousins 7, a sow, and 11, a boar. Each of the four has
// just Pepper's first burst, and the cousins have it at the same place.
pub fn herd_with_cousins() -> Herd {
  var animals = Herd()
  burst = animals.book.entry(2).whorls[0]
  (daughter, son) = raise_heirs(edit animals, 2, 3, pups => {
    pups[..2].all(pup => pup.genes.whorls is [only] and only.takes_after(burst))
  })

  _ = raise_heirs(edit animals, daughter, 1, pups => pups[0].genes.whorls == [burst])
  _ = raise_heirs(edit animals, 0, son, pups => pups[1].genes.whorls == [burst])

  // This leaves room for the cousins' own litter.
  for sibling in [8, 10] { animals.rehome(sibling) }
  animals
}
