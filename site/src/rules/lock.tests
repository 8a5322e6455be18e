fn lock_of(length: Millimeters, tangle: Tangle) -> Lock { Lock { length, heading: 0, tangle } }

test "the comb pulls more in a tangle, and against the grain of long hair" {
  expect lock_of(80, 0).comb_pull(0) == 1
  expect lock_of(80, 60).comb_pull(0) == 16
  expect (lock_of(80, 0).comb_pull(180), lock_of(30, 0).comb_pull(180)) == (8, 4)
  expect (lock_of(80, 0).comb_pull(90), lock_of(80, 0).comb_pull(270)) == (4, 4)
}

test "the scissors pull only on what they cut, and more in a tangle" {
  expect lock_of(40, 60).trim_pull(40) == 0
  expect (lock_of(41, 0).trim_pull(40), lock_of(41, 60).trim_pull(40)) == (6, 12)
}

test "braiding pulls more on long or tangled hair" {
  expect (lock_of(40, 0).braid_pull(), lock_of(80, 0).braid_pull()) == (20, 30)
  expect lock_of(40, 40).braid_pull() == 40
}

test "a mat doesn't turn until it has been worked loose" {
  once = lock_of(60, 50).combed(90)
  expect (once.heading, once.tangle) == (0, 41)
  expect once.combed(90).heading == 45
}
