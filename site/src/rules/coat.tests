import ./samples { coat_after, knotty, smooth }

const back = body.spots_where(root => root.around.abs() < 30.0 and 0.45 < root.along < 0.75)

test "hair grows 14 mm between visits, until it reaches its full length" {
  lengths = List.filled_by(7, visits => coat_after(visits, smooth).locks[back[0]].length)
  expect lengths == [14, 28, 42, 56, 70, 70, 70]
}

test "mats form where flows rub, once the hair is long enough" {
  expect coat_after(1, knotty).matted_count() == 0
  grown = coat_after(4, knotty)
  expect back.count(spot => grown.locks[spot].is_matted()) >= 10
  expect back.all(spot => roots[spot].around.abs() < 20.0 or not grown.locks[spot].is_matted())
}

test "a smooth back doesn't mat in that time" {
  grown = coat_after(4, smooth)
  expect back.all(spot => not grown.locks[spot].is_matted())
}
