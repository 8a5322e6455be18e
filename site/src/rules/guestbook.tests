import ./body

expect Style.all.all(style => Visitor.all.count(visitor => visitor.wish == style) == 1)

test "only those who haven't signed come round again, until the book is full" {
  var book = Guestbook()
  for visitor in Visitor.all {
    expect book.expected == visitor
    book.see_off(visitor is not (:mayor | :critic))
  }

  expect (book.visit, book.expected, book.after_that(false)) == (15, :mayor, :critic)
  book.see_off(false)
  book.see_off(true)
  expect book.expected == :mayor and not book.is_full()
  book.see_off(true)
  expect book.is_full() and book.expected == :trucker
}

test "an animal that's hiding delights nobody" {
  var herd = Herd()
  expect star_for(:mayor, herd)?.name == "Pepper"
  everywhere = body.spots_where(_ => true)
  for _ in 0..20 { herd.groom(2, :comb(Map.of(everywhere, spot => (spot, 90)))) }
  expect herd.pigs.get(2)?.is_away == true
  expect star_for(:mayor, herd)?.name == "Truffle"
}

type Few = List<Visitor> where it.size <= 3

test "whoever is announced comes next" (expected: Visitor, others: Few, is_delighted: Bool) {
  signed = Set.of(Visitor.all.filter(it => it != expected and not others.has(it)))
  var book = Guestbook { expected, signed }
  announced = book.after_that(is_delighted)
  book.see_off(is_delighted)
  expect book.expected == announced
  expect book.is_full() or not book.signed.has(announced)
}
