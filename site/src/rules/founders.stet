// The four animals that a herd begins with, each of which shows what whorls can do.
import ./genes { Genes, Whorl }
import ./pig { Pig }

const starting_age = 3

// Rosettes all over, with ridges and mats between them.
const clementine = Genes {
  whorls: [
    Whorl { along: 33, around: 0, spin: :clockwise, reach: 40 },
    Whorl { along: 54, around: 58, spin: :counter, reach: 50 },
    Whorl { along: 58, around: -55, spin: :counter, reach: 50 },
    Whorl { along: 79, around: 35, spin: :clockwise, reach: 46 },
  ],
  full_length: 52,
  temper: 110,
  fur: :ginger,
  second_fur: :white,
  pattern: :blazed,
  patch_seed: 3,
}

// Long and smooth but for a crest, and patient enough to learn on.
const biscuit = Genes {
  whorls: [Whorl { along: 27, around: 0, spin: :burst, reach: 25 }],
  full_length: 95,
  temper: 135,
  fur: :cream,
  second_fur: :gold,
  pattern: :patched,
  patch_seed: 11,
}

// Pepper's whorls are on the left and Truffle's on the right, so a pup of theirs may get a ridge
// down the spine.
const pepper = Genes {
  whorls: [
    Whorl { along: 52, around: -58, spin: :burst, reach: 70 },
    Whorl { along: 71, around: -54, spin: :burst, reach: 70 },
  ],
  full_length: 60,
  temper: 75,
  fur: :black,
  second_fur: :white,
  pattern: :dutch,
  patch_seed: 5,
}

const truffle = Genes {
  whorls: [
    Whorl { along: 52, around: 58, spin: :burst, reach: 70 },
    Whorl { along: 70, around: 54, spin: :clockwise, reach: 70 },
  ],
  full_length: 72,
  temper: 95,
  fur: :chocolate,
  second_fur: :ginger,
  pattern: :patched,
  patch_seed: 8,
}

pub fn founders() -> List<Pig> {
  claim result.size == 4 and every id, founder in result { founder.id == id }

  var pigs: List<Pig> = [
    Pig(0, "Clementine", :sow, clementine),
    Pig(1, "Biscuit", :boar, biscuit),
    Pig(2, "Pepper", :sow, pepper),
    Pig(3, "Truffle", :boar, truffle),
  ]

  for edit founder in pigs {
    for _ in 0..starting_age { founder.rest() }
  }

  pigs
}
