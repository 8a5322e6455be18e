const mother = Genes {
  whorls: [
    Whorl { along: 30, around: 0, spin: :burst, reach: 40 },
    Whorl { along: 80, around: 60, spin: :burst, reach: 41 },
  ],
  full_length: 40,
  temper: 80,
  fur: :ginger,
  second_fur: :white,
  pattern: :dutch,
  patch_seed: 1,
}

const father = Genes {
  whorls: [Whorl { along: 55, around: -60, spin: :clockwise, reach: 42 }],
  full_length: 60,
  temper: 90,
  fur: :black,
  second_fur: :gold,
  pattern: :solid,
  patch_seed: 2,
}

test "each parent's whorls reach about half of the pups" {
  pups = List.filled_by(400, luck => inherit(mother, father, luck))
  for reach in [40, 41, 42] {
    expect 170 <= pups.count(pup => pup.whorls.any(it => it.reach == reach)) <= 280
  }
}

test "a pup has a color from each parent, and a coat about as long as theirs" (luck: Int) {
  pup = inherit(mother, father, luck)
  furs = [pup.fur, pup.second_fur]
  expect furs.has(:ginger) or furs.has(:white)
  expect furs.has(:black) or furs.has(:gold)
  expect 34 <= pup.full_length <= 66
}

test "a whorl that both parents have isn't doubled" (luck: Int) {
  expect inherit(father, father, luck).whorls.size == 1
}

test "a foundling has a few whorls and two colors" (luck: Int) {
  genes = foundling(luck)
  expect 1 <= genes.whorls.size <= 4 and genes.fur != genes.second_fur
}

test "where the parents' whorls share a patch, the mother's is kept, as the nursery says" {
  rival = Genes { ..father, whorls: [Whorl { ..mother.whorls[0], reach: 43 }] + father.whorls }
  pups = List.filled_by(400, luck => inherit(mother, rival, luck))
  expect 170 <= pups.count(pup => pup.whorls.any(it => it.reach == 40)) <= 240
  expect 70 <= pups.count(pup => pup.whorls.any(it => it.reach == 43)) <= 130
}
