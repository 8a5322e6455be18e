import ./genes { Spin }

fn whorl(around: genes.Around, spin: Spin = :burst) -> Whorl {
  Whorl { along: 60, around, spin, reach: 70 }
}

fn spot_near(along: F64, around: F64) -> Spot {
  place = body.skin_at(along, around).position
  body.spots_where(_ => true).min_by(it => roots[it].position.distance_to(place)) else panic("bald")
}

test "a coat with no whorls has no ridges, and nothing to knot it" {
  relief = relief_of(natural_headings([]))
  for spot in 0..lock_count {
    expect not relief[spot].is_ridge() and relief[spot].friction < 0.1
  }
}

test "hair runs away from a burst on every side" {
  headings = natural_headings([whorl(0)])
  for (along, around, wanted) in [
    (0.7, 0.0, 0), (0.6, 30.0, 90), (0.5, 0.0, 180), (0.6, -30.0, 270),
  ] {
    expect turn_between(headings[spot_near(along, around)], wanted).abs() < 20
  }
}

test "seen from above, hair that leaves a clockwise whorl for the rump bends to the left flank" {
  behind = spot_near(0.7, 0.0)
  expect roots[behind].direction_of(natural_headings([whorl(0, spin: :clockwise)])[behind]).z < -0.5
  expect roots[behind].direction_of(natural_headings([whorl(0, spin: :counter)])[behind]).z > 0.5
}

test "whorls on opposite flanks raise a ridge on the spine, and each parts the hair at its center" {
  relief = relief_of(natural_headings([whorl(-55), whorl(55)]))
  expect relief[spot_near(0.6, 0.0)].is_ridge()
  expect not relief[spot_near(0.6, 28.0)].is_ridge()
  expect relief[spot_near(0.6, 55.0)].parting > 0.9
}

test "whorls that turn the same way rub where they meet, and mirror images don't" {
  spine = body.spots_where(root => root.around.abs() < 6.0 and 0.5 < root.along < 0.7)
  same = relief_of(natural_headings([whorl(-55, spin: :counter), whorl(55, spin: :counter)]))
  mirrored = relief_of(natural_headings([whorl(-55, spin: :counter), whorl(55, spin: :clockwise)]))
  expect spine.sum(spot => same[spot].friction) > 1.5 * spine.sum(spot => mirrored[spot].friction)
}

expect turn_between(350, 10) == 20 and turn_between(10, 350) == -20
expect turned(350, 30, 50) == 10
