import ./body
import ./samples { biscuit, clementine, everywhere, pepper, truffle }

fn Herd.pig(self, id: Int) -> Pig { @pigs.get(id) else panic("there's no such animal") }

test "a pair's three pups arrive at the next visit, and are too young and too close to pair" {
  var herd = Herd()
  herd.pair(pepper, truffle, 7)
  expect herd.obstacle_to_pairing(clementine, biscuit) == :expecting
  expect herd.rest() == [4, 5, 6]
  expect herd.book.parents_of(4) == Parents { mother: pepper, father: truffle }
  expect herd.obstacle_to_pairing(4, biscuit) == :too_young
  expect herd.rest().is_empty() and herd.rest().is_empty()
  expect herd.obstacle_to_pairing(4, biscuit) is none
  expect herd.obstacle_to_pairing(4, 5) == :close_kin
  expect herd.obstacle_to_pairing(4, truffle) == :close_kin
  expect herd.obstacle_to_pairing(biscuit, 4) == :no_pair
}

test "shaved and combed parents have the same pups as untouched ones" {
  var groomed = Herd(), untouched = Herd()
  upper = body.spots_where(root => root.around.abs() < 70.0)
  groomed.groom(pepper, :comb(Map.of(upper, spot => (spot, 90))))
  groomed.groom(truffle, :trim(Set.of(upper), 5))
  expect groomed.pig(pepper).coat != untouched.pig(pepper).coat
  expect groomed.pig(truffle).coat != untouched.pig(truffle).coat
  groomed.pair(pepper, truffle, 99)
  untouched.pair(pepper, truffle, 99)
  expect groomed.rest().map(id => groomed.pig(id)) == untouched.rest().map(id => untouched.pig(id))
}

test "the hutch keeps places for expected pups" {
  var herd = Herd()
  herd.pair(pepper, truffle, 1)
  while herd.adopt(:sow, 5) is not none {}
  expect herd.pigs.size == 9
  _ = herd.rest()
  expect herd.pigs.size == 12 and herd.obstacle_to_pairing(pepper, truffle) == :no_room
  expect Set.of(herd.pigs.map((_, it) => it.name)).size == 12
}

test "an expecting mother and the last animal can't be rehomed, but a father can" {
  var herd = Herd()
  herd.pair(pepper, truffle, 1)
  for id in 0..4 { herd.rehome(id) }
  expect herd.pigs.keys() == [pepper]
  expect herd.rest().size == 3
  for id in 0..7 { herd.rehome(id) }
  expect herd.pigs.keys() == [6]
}

test "a herd reads back as it was saved" {
  var herd = Herd()
  herd.pair(pepper, truffle, 1)
  herd.groom(biscuit, samples.braid_of([400, 401, 402], :teal))
  expect json.try_decode<Herd>(json.encode(herd)) == herd
}

test "a trim spares a braid, and untying it cuts nothing" {
  var herd = Herd()
  spots: List<body.Spot> = [400, 401, 402]
  herd.groom(biscuit, samples.braid_of(spots, :teal))
  herd.groom(biscuit, :trim(Set.of(spots + [403]), 5))
  expect herd.pig(biscuit).coat.braids().values() == [spots]
  herd.groom(biscuit, :untie(0))
  expect herd.pig(biscuit).coat.braids().is_empty()
  expect herd.pig(biscuit).coat.locks[400..404].map(it => Int(it.length)) == [56, 56, 56, 5]
}

test "parsley and a new name each go to one animal, and do nothing else" {
  var herd = Herd()
  for id in [pepper, truffle] { herd.groom(id, :trim(Set.of(everywhere), 5)) }

  (tired_pepper, tired_truffle) = (herd.pig(pepper), herd.pig(truffle))
  herd.rename(pepper, "Salt")
  expect (herd.pig(pepper).name, herd.pig(pepper).patience) == ("Salt", tired_pepper.patience)
  herd.give_treat(pepper)
  expect herd.pig(pepper).patience == tired_pepper.patience + 3000
  expect herd.pig(truffle) == tired_truffle
}

test "a saved herd is refused if it has no animals, or its litter has no mother" {
  var herd = Herd()
  herd.pair(pepper, truffle, 1)
  saved = json.encode(herd)
  expect json.try_decode<Herd>(saved) is not none
  expect json.try_decode<Herd>(saved.replace(`"mother":2`, `"mother":9`)) is none
  expect json.try_decode<Herd>(`{}`) is none
}

test "a pair is a sow and a boar who are both two visits old, with just three places free" {
  var herd = Herd()
  expect herd.obstacle_to_pairing(pepper, clementine) == :no_pair
  expect herd.obstacle_to_pairing(biscuit, truffle) == :no_pair
  herd.pair(pepper, truffle, 7)
  young_boar = herd.rest()[1]
  for _ in 0..2 {
    expect herd.obstacle_to_pairing(clementine, young_boar) == :too_young
    _ = herd.rest()
  }

  for _ in 0..2 { _ = herd.adopt(:sow, 5) }
  expect herd.pigs.size == 9 and herd.obstacle_to_pairing(clementine, young_boar) is none
  _ = herd.adopt(:sow, 5)
  expect herd.obstacle_to_pairing(clementine, young_boar) == :no_room
}

test "a parent goes by its new name, and still has a name once it has left" {
  var herd = Herd()
  herd.pair(pepper, truffle, 1)
  herd.rename(pepper, "Salt")
  herd.rename(truffle, "Duke")
  herd.rehome(truffle)
  herd.rename(truffle, "Too late")
  pup = herd.rest()[0]
  expect herd.book.parents_of(pup) == Parents { mother: pepper, father: truffle }
  expect (herd.name_of(pepper), herd.name_of(truffle)) == ("Salt", "Duke")
}

fn Herd.lines(self, id: Int) -> List<List<Int>> {
  List.filled_by(
    @book.entry(id).whorls.size,
    index => @book.line_of(studbook.Link { id, index }).map(it => it.id),
  )
}

test "the book begins with the founders, and gets pups only once they're born" {
  var herd = Herd()
  expect herd.book.ids().map(id => herd.name_of(id))
    == ["Clementine", "Biscuit", "Pepper", "Truffle"]
  expect herd.book.entries.all(
    (id, it) => it.arrival == :founder and herd.book.pups_of(id).is_empty()
  )
  herd.pair(pepper, truffle, each(1, 2, 3, 4))
  expect herd.book.entries.size == 4
  pups = herd.rest()
  expect herd.book.entries.size == 7
  expect herd.book.pups_of(pepper) == pups and herd.book.pups_of(truffle) == pups
  for pup in pups {
    for index, whorl in herd.pig(pup).genes.whorls {
      expect herd.lines(pup)[index] == [if whorl.around < 0 { pepper } else { truffle }]
    }
  }
}

test "an adopted animal stays in the book once it has left" {
  var herd = Herd()
  expect herd.adopt(:sow, 5) == 4
  before = herd.book
  herd.rehome(4)
  expect not herd.pigs.has(4) and herd.book == before and before.entry(4).arrival == :adopted
}

test "cousins' look-alike whorl comes from the mother five times in eight" {
  set_time_limit(120s)
  cousins = samples.herd_with_cousins()
  var from_mother = 0
  for luck in 0..160 {
    var herd = copy cousins
    herd.pair(7, 11, u32(luck))
    for pup in herd.rest() {
      expect herd.lines(pup) is ([[7, 4, 2]] | [[11, 5, 2]])
      if herd.lines(pup)[0][0] == 7 { from_mother += 1 }
    }
  }

  expect 275 <= from_mother <= 325
}

test "grandparents and great-grandparents are close kin, though those between have left" {
  var herd = Herd()
  [aunt, son, _] = samples.raise_litter(edit herd, clementine, biscuit, 1) else panic("no litter")
  [granddaughter, grandson, _] =
    samples.raise_litter(edit herd, pepper, son, 2) else panic("no litter")
  herd.rehome(son)
  for (mother, father) in [(clementine, grandson), (granddaughter, biscuit)] {
    expect herd.obstacle_to_pairing(mother, father) == :close_kin
    expect not herd.suitable_pairs().has(Parents { mother, father })
  }

  for (mother, father) in [(aunt, grandson), (granddaughter, truffle)] {
    expect herd.obstacle_to_pairing(mother, father) is none
    expect herd.suitable_pairs().has(Parents { mother, father })
  }

  great_grandson = samples.raise_litter(edit herd, granddaughter, truffle, 3)[1]
  herd.rehome(granddaughter)
  expect herd.obstacle_to_pairing(clementine, great_grandson) == :close_kin
}

test "the suitable pairs leave out pups, and take no notice of a litter that's due" {
  var herd = Herd()
  pairs = herd.suitable_pairs()
  expect pairs.map(it => (it.mother, it.father)) == [(0, 1), (0, 3), (2, 1), (2, 3)]
  herd.pair(pepper, truffle, 1)
  expect herd.suitable_pairs() == pairs
  expect herd.rest().size == 3 and herd.suitable_pairs() == pairs
}
