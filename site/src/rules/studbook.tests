const crest = Whorl { along: 30, around: 0, spin: :burst, reach: 40 }
const hip = Whorl { along: 80, around: 60, spin: :counter, reach: 40 }

fn brought(arrival: Arrival, whorls: List<Whorl>) -> Entry {
  Entry { name: "Same", sex: :sow, arrival, whorls, sources: whorls.map(_ => none) }
}

fn crested(mother: Int, father: Int, source: Source?) -> Entry {
  Entry { ..brought(:born(Parents { mother, father }), [crest]), sources: [source] }
}

// Everyone has the same name, and the same crest.
fn family() -> Studbook {
  var book = Studbook()
  book.enter(2, brought(:unrecorded, []))
  book.enter(0, brought(:founder, [crest]))
  book.enter(1, brought(:adopted, [hip, crest]))
  book.enter(3, crested(0, 1, Source { side: :father, index: 1 }))
  book.enter(4, crested(0, 2, none))
  book.enter(5, crested(3, 4, Source { side: :mother, index: 0 }))
  book.enter(6, crested(3, 4, Source { side: :father, index: 0 }))
  book
}

test "animals and their pups are listed in order of arrival" {
  book = family()
  expect book.ids() == [0, 1, 2, 3, 4, 5, 6]
  expect book.pups_of(0) == [3, 4] and book.pups_of(1) == [3] and book.pups_of(5).is_empty()
}

test "a line follows the recorded sources, nearest first, to whoever brought the whorl" {
  (book, whorl) = (family(), Link { id: 5, index: 0 })
  expect book.line_of(whorl) == [Link { id: 3, index: 0 }, Link { id: 1, index: 1 }]
  expect book.bringer_of(whorl) == 1
}

test "nobody passed down a founder's own whorl" {
  (book, whorl) = (family(), Link { id: 0, index: 0 })
  expect book.line_of(whorl).is_empty() and book.bringer_of(whorl) == 0
}

test "a line stops where the record does" {
  (book, whorl) = (family(), Link { id: 6, index: 0 })
  expect book.line_of(whorl) == [Link { id: 4, index: 0 }] and book.bringer_of(whorl) is none
}

test "a new name goes to one of several namesakes" {
  var book = family()
  book.rename(3, "Other")
  expect book.ids().filter(id => book.entry(id).name == "Other") == [3]
}

test "a saved book is refused if a parent or a source is impossible" {
  saved = json.encode(family())
  expect json.try_decode<Studbook>(saved) == family()
  (right, wrong) = each(
    (`"mother":3`, `"mother":5`),
    (`"father":2`, `"father":-1`),
    (`"index":1`, `"index":0`),
    (`"index":1`, `"index":2`),
  )
  expect json.try_decode<Studbook>(saved.replace(right, wrong)) is none
}

test "parents, children and half siblings are close kin" {
  book = family()
  expect book.are_close_kin(0, 3) and book.are_close_kin(3, 0)
  expect book.are_close_kin(3, 4) and book.are_close_kin(5, 6)
  expect not book.are_close_kin(1, 4) and not book.are_close_kin(0, 1)
}

test "a shared father is enough, and two pups who share nobody aren't close kin" {
  var book = Studbook()
  for id in 0..4 { book.enter(id, brought(:founder, [crest])) }
  for id, (mother, father) in [(0, 1), (2, 1), (2, 3)] {
    book.enter(4 + id, crested(mother, father, none))
  }

  expect book.are_close_kin(4, 5) and not book.are_close_kin(4, 6)
}

test "an ancestor is found through a thousand animals whose lines all cross" {
  var book = Studbook()
  for id in 0..3 { book.enter(id, brought(:founder, [crest])) }
  for id in 3..1000 {
    book.enter(id, crested(id - 1, id - 2, Source { side: :mother, index: 0 }))
  }

  expect book.are_close_kin(1, 999) and book.are_close_kin(999, 1)
  expect not book.are_close_kin(0, 999)
  expect book.bringer_of(Link { id: 999, index: 0 }) == 2
}
