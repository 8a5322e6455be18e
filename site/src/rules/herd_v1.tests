import ./herd { Herd }
import ./samples { biscuit, clementine, as_v1_save, pepper, raise_litter, truffle }
import ./studbook { Link }

fn opened(text: Str) -> Herd {
  json.try_decode<Herd>(text) else panic("the save can't be read")
}

fn bringers(animals: Herd, id: Int) -> List<Int?> {
  List.filled_by(animals.book.entry(id).whorls.size, index => animals.book.bringer_of(Link {
    id,
    index,
  }))
}

test "with both parents at hand, a version 1 save has the book that a new game would" {
  var animals = Herd()
  _ = raise_litter(edit animals, pepper, truffle, each(1, 2, 3))
  _ = animals.adopt(:boar, 5)
  animals.groom(pepper, :trim(Set.of([400, 401]), 5))
  animals.give_treat(pepper)
  animals.pair(clementine, truffle, 9)
  expect opened(as_v1_save(animals)) == animals
}

test "a father who had left has only a name, a sex and pups, whose whorls aren't traced" {
  var before = Herd()
  before.pair(pepper, truffle, 1)
  before.rehome(truffle)
  is_born_yet = each(true, false)
  if is_born_yet { _ = before.rest() }
  var animals = opened(as_v1_save(before))
  _ = animals.rest()
  expect animals.book.ids() == [0, 1, 2, 3, 4, 5, 6] and not animals.pigs.has(truffle)
  expect animals.book.entry(truffle)
    == Entry { name: "Truffle", sex: :boar, arrival: :unrecorded, whorls: [], sources: [] }
  expect animals.book.pups_of(truffle) == [4, 5, 6]
  for pup in 4..7 { expect bringers(animals, pup).all(it => it is none) }
  expect opened(json.encode(animals)) == animals
}

test "a mother who had left goes by the name that her last litter knew" {
  var before = Herd()
  for _ in 0..2 { _ = raise_litter(edit before, pepper, truffle, 1) }
  for id in [pepper, biscuit] { before.rehome(id) }
  (early, some(late)) = as_v1_save(before).cut_text(`[7,{`) else panic("a pup is missing")
  book = opened(early + `[7,{` + late.replace("Pepper", "Salt")).book
  expect (book.entry(pepper).name, book.entry(pepper).sex) == ("Salt", :sow)
  expect book.pups_of(pepper).size == 6 and not book.entries.has(biscuit)
}

test "a whorl that either cousin could have given isn't traced" {
  var before = samples.herd_with_cousins()
  before.pair(7, 11, 1)
  is_born_yet = each(true, false)
  if is_born_yet { _ = before.rest() }
  var animals = opened(as_v1_save(before))
  _ = animals.rest()
  expect bringers(animals, 7) == [some(pepper)] and bringers(animals, 11) == [some(pepper)]
  for pup in 13..16 { expect bringers(animals, pup) == [none] }
}

test "a litter of a grandmother and her grandson is born as it would have been" {
  var before = Herd()
  son = raise_litter(edit before, clementine, biscuit, 1)[1]
  grandson = raise_litter(edit before, pepper, son, 2)[1]
  before.rehome(truffle)
  (some(sow), some(boar)) =
    (before.pigs.get(clementine), before.pigs.get(grandson)) else panic("a parent is missing")
  due = LitterV1 {
    mother: ParentV1 { id: sow.id, name: sow.name },
    father: ParentV1 { id: boar.id, name: boar.name },
    pups: herd.pups_of(sow.genes, boar.genes, 3).map(pup => pup.genes),
  }

  var animals = opened(as_v1_save(before).replace(`"litter":null`, `"litter":` + json.encode(due)))
  pups = animals.rest()
  expect pups.filter_map(id => animals.pigs.get(id)?.genes) == due.pups
  expect animals.book.pups_of(grandson) == pups
}

test "a version 1 save is refused if an animal is its own parent" {
  var animals = Herd()
  _ = raise_litter(edit animals, pepper, truffle, 1)
  expect json.try_decode<Herd>(as_v1_save(animals).replace(`[{"id":2`, `[{"id":4`)) is none
}
