test "every lock has a root of its own, with neighbors close by" {
  expect roots.size == lock_count
  for spot, root in roots {
    expect neighbors[spot].size == neighbor_count
    expect neighbors[spot].all(
      other => 3.0 < roots[other].position.distance_to(root.position) < 20.0
    )
  }
}

test "on the back, up is out, the rump is behind and right is right" {
  back = skin_at(0.62, 0.0)
  expect back.normal.y > 0.99
  expect back.direction_of(0).x < -0.99
  expect back.direction_of(90).z > 0.99
}

test "a heading survives being turned into a direction" (spot: Spot, heading: Heading) {
  expect roots[spot].heading_of(roots[spot].direction_of(heading)) == heading
}

test "the muzzle stays short while the back grows in full" {
  expect skin_at(0.05, 0.0).fullness() == 0.1
  expect skin_at(0.6, 0.0).fullness() == 1.0
}
