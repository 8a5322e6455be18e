import ./samples { back, everywhere, pig_after, smooth }

fn comb_all(heading: body.Heading) -> Touch { :comb(Map.of(everywhere, it => (it, heading))) }

fn driven_off_by_comb() -> Pig {
  var pig = pig_after(4, smooth)
  while not pig.is_away { pig.groom(comb_all(180)) }
  pig
}

test "a pull that just equals its patience is borne, and one more is not" {
  snip = Touch.trim(Set.of(back), 10)
  rested = pig_after(4, smooth)
  var bears = Pig { ..rested, patience: rested.felt_pull(snip) }
  var leaves = Pig { ..rested, patience: rested.felt_pull(snip) - 1 }
  bears.groom(snip)
  leaves.groom(snip)
  expect (bears.is_away, bears.patience, bears.coat.locks[back[0]].length) == (false, 0, 10)
  expect (leaves.is_away, leaves.coat.locks[back[0]].length) == (true, 70)
  expect leaves.memories == [Memory { tool: :scissors, age: 4 }]
}

test "it blames the tool that drove it off, and is wary of no other" {
  var braided = pig_after(4, smooth)
  braided.groom(samples.braid_of(back[..5], :red))
  for (touch, tool) in [
    (comb_all(180), Tool.comb),
    (:trim(Set.of(everywhere), 5), :scissors),
    (samples.braid_of(back, :teal), Tool.ribbon),
    (:untie(0), :fingers),
  ] {
    var pig = Pig { ..braided, patience: 0 }
    pig.groom(touch)
    expect pig.memories == [Memory { tool, age: 4 }]
    expect Tool.all.filter(it => pig.is_wary_of(it)) == [tool]
  }
}

test "one that has walked away can't be trimmed or bribed, and is back by the next visit" {
  var pig = driven_off_by_comb()
  gone = copy pig
  pig.groom(:trim(Set.of(everywhere), 5))
  pig.give_treat()
  expect pig == gone
  pig.rest()
  expect not pig.is_away and pig.patience == 10_000
}

test "the tool that drove it off pulls half as hard again for three visits, and is never forgotten" {
  var pig = driven_off_by_comb()
  for _ in 0..3 {
    pig.rest()
    expect pig.felt_pull(comb_all(0)) == pig.coat.pull_of(comb_all(0)) * 3 / 2
    expect pig.felt_pull(:trim(Set.of(everywhere), 5))
      == pig.coat.pull_of(:trim(Set.of(everywhere), 5))
  }

  pig.rest()
  expect not pig.is_wary_of(:comb) and pig.memories.map(it => it.tool) == [:comb]
}

test "a second tool that drives it off doesn't make it forgive the first" {
  var pig = driven_off_by_comb()
  pig.rest()
  pig = Pig { ..pig, patience: 0 }
  pig.groom(:trim(Set.of(everywhere), 5))
  pig.rest()
  expect Tool.all.filter(it => pig.is_wary_of(it)) == [:comb, :scissors]
}

test "parsley works once between visits, and isn't wasted on a calm animal" {
  var pig = pig_after(4, smooth)
  pig.give_treat()
  expect not pig.has_had_treat
  pig = Pig { ..pig, patience: 1000 }
  pig.give_treat()
  pig.give_treat()
  expect pig.patience == 4000
}
