import ./samples { back, braid_of, coat_after, knotty, smooth }

test "hair grows 14 mm between visits, until it reaches its full length" {
  lengths = List.filled_by(7, visits => coat_after(visits, smooth).locks[back[0]].length)
  expect lengths == [14, 28, 42, 56, 70, 70, 70]
}

test "mats form where flows rub, once the hair is long enough" {
  expect coat_after(1, knotty).matted_count() == 0
  grown = coat_after(4, knotty)
  expect back.count(spot => grown.locks[spot].is_matted()) >= 10
  expect back.all(spot => roots[spot].around.abs() < 20.0 or not grown.locks[spot].is_matted())
}

test "a smooth back doesn't mat in that time" {
  grown = coat_after(4, smooth)
  expect back.all(spot => not grown.locks[spot].is_matted())
}

fn comb(spots: [Spot], heading: body.Heading) -> Touch {
  :comb(Map.of(spots, spot => (spot, heading)))
}

test "the comb turns only the locks that it passes over" {
  var coat = coat_after(3, smooth)
  untouched = coat.locks[back[1]]
  for _ in 0..8 { coat.apply(comb([back[0]], 90)) }
  expect flow.turn_between(coat.locks[back[0]].heading, 90).abs() <= 2
  expect coat.locks[back[1]] == untouched
}

test "combed hair falls back toward its whorls' flow" {
  var coat = coat_after(3, smooth)
  natural = coat.locks[back[0]].heading
  for _ in 0..8 { coat.apply(comb(back, (natural + 80) % 360)) }
  coat.grow(smooth)
  expect flow.turn_between(natural, coat.locks[back[0]].heading) == 19
}

test "combing out mats keeps the hair, but pulls far more than cutting them off" {
  var combed = coat_after(4, knotty), trimmed = coat_after(4, knotty), combing = 0
  while back.any(spot => combed.locks[spot].is_matted()) {
    combing += combed.pull_of(comb(back, 0))
    combed.apply(comb(back, 0))
  }

  cut = Touch.trim(Set.of(back), 20)
  expect combing > 3 * trimmed.pull_of(cut)
  trimmed.apply(cut)
  expect back.all(spot => not trimmed.locks[spot].is_matted())
  expect back.all(spot => (trimmed.locks[spot].length, combed.locks[spot].length) == (20, 70))
}

test "a second braid takes only the locks that the first left loose" {
  var coat = coat_after(3, smooth)
  coat.apply(braid_of(back[0..5], :red))
  coat.apply(braid_of(back[3..9], :teal))
  expect coat.braids().values() == [back[0..5], back[5..9]]
  coat.apply(:untie(0))
  expect coat.braids().keys() == [Braid { number: 1, ribbon: :teal }]
}

test "a braid needs three long, loose locks, and trying with fewer pulls nothing" {
  for (visits, count) in [(1, 9), (3, 2)] {
    var coat = coat_after(visits, smooth)
    braid = braid_of(back[0..count], :red)
    expect coat.pull_of(braid) == 0
    coat.apply(braid)
    expect coat.braids().is_empty()
  }
}

test "a touch's pull is that of all the locks that it works on" {
  var coat = coat_after(3, smooth)
  (one, other) = (coat.locks[back[0]], coat.locks[back[1]])
  expect coat.pull_of(comb(back[..2], 180)) == one.comb_pull(180) + other.comb_pull(180)
  expect coat.pull_of(:trim(Set.of(back[..2]), 5)) == one.trim_pull(5) + other.trim_pull(5)
  braid = braid_of(back[..4], :red)
  expect coat.pull_of(braid) == back[..4].sum(spot => coat.locks[spot].braid_pull())
  coat.apply(braid)
  expect coat.pull_of(:untie(0)) == 60 and coat.pull_of(comb(back[..4], 180)) == 0
}

test "braided hair doesn't mat" {
  var coat = coat_after(2, knotty)
  for _ in 0..6 { coat.apply(comb(back, 0)) }
  coat.apply(braid_of(back, :red))
  for _ in 0..9 { coat.grow(knotty) }
  expect back.all(spot => not coat.locks[spot].is_matted())
}
