const mother = Genes {
  whorls: [
    Whorl { along: 30, around: 0, spin: :burst, reach: 40 },
    Whorl { along: 80, around: 60, spin: :burst, reach: 41 },
  ],
  full_length: 40,
  temper: 80,
  fur: :ginger,
  second_fur: :white,
  pattern: :dutch,
  patch_seed: 1,
}

const father = Genes {
  whorls: [Whorl { along: 55, around: -60, spin: :clockwise, reach: 42 }],
  full_length: 60,
  temper: 90,
  fur: :black,
  second_fur: :gold,
  pattern: :solid,
  patch_seed: 2,
}

test "each parent's whorls reach about half of the pups" {
  pups = List.filled_by(400, luck => inherit(mother, father, luck).genes)
  for reach in [40, 41, 42] {
    expect 170 <= pups.count(pup => pup.whorls.any(it => it.reach == reach)) <= 280
  }
}

test "a pup has a color from each parent, and a coat about as long as theirs" (luck: Int) {
  pup = inherit(mother, father, luck).genes
  furs = [pup.fur, pup.second_fur]
  expect furs.has(:ginger) or furs.has(:white)
  expect furs.has(:black) or furs.has(:gold)
  expect 34 <= pup.full_length <= 66
}

test "a whorl that both parents have isn't doubled" (luck: Int) {
  expect inherit(father, father, luck).genes.whorls.size == 1
}

test "a foundling has a few whorls and two colors" (luck: Int) {
  genes = foundling(luck)
  expect 1 <= genes.whorls.size <= 4 and genes.fur != genes.second_fur
}

test "where the parents' whorls share a patch, the mother's is kept, as the nursery says" {
  rival = Genes { ..father, whorls: [Whorl { ..mother.whorls[0], reach: 43 }] + father.whorls }
  pups = List.filled_by(400, luck => inherit(mother, rival, luck).genes)
  expect 170 <= pups.count(pup => pup.whorls.any(it => it.reach == 40)) <= 240
  expect 70 <= pups.count(pup => pup.whorls.any(it => it.reach == 43)) <= 130
}

// The sum is from the version before the stud book.
test "recording sources leaves every pup as it was" {
  var checksum = 0
  for luck in 0..500 {
    pup = inherit(foundling(luck), foundling(luck / 2), luck).genes
    for byte in json.encode(pup).bytes { checksum = (checksum * 31 + byte) % 1_000_000_007 }
  }

  expect checksum == 864_067_223
}

// A whorl's reach is passed on unchanged and has no say in what's passed on, so it works as a dye.
fn dyed(genes: Genes, first_reach: Int) -> Genes {
  var copied = genes
  for index, edit whorl in copied.whorls { whorl.reach = first_reach + index }
  copied
}

test "the source is the whorl that was really passed on, though both parents' are alike" (
  luck: Int,
) {
  twin = foundling(luck)
  shown = inherit(dyed(twin, 30), dyed(twin, 40), luck).genes.whorls
  expect inherit(twin, twin, luck).sources == shown.map(whorl => {
    some(Source { side: if whorl.reach < 40 { :mother } else { :father }, index: whorl.reach % 10 })
  })
}
