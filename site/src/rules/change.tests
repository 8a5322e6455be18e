import ./samples { back, everywhere, pepper }

// These overlap, and a few scrubs use up any animal's patience.
type Move = comb | scrub | trim | braid | untie
type Moves = List<Move> where it.size <= 12

fn touch_for(move: Move) -> Touch {
  match move {
    :comb => :comb(Map.of(back, spot => (spot, 90)))
    :scrub => :comb(Map.of(everywhere, spot => (spot, 180)))
    :trim => :trim(Set.of(back[10..30]), 20)
    :braid => samples.braid_of(back[..20], :red)
    :untie => :untie(0)
  }
}

const founded = Herd()

test "a stroke is saved just as it was shown, one touch after another" (moves: Moves) {
  var saved = founded
  var shown = founded.pigs.get(pepper) else panic("Pepper is missing")
  for move in moves { shown.groom(touch_for(move)) }
  expect Change.groom(pepper, moves.map(touch_for)).make(edit saved).is_empty()
  expect saved.pigs.get(pepper) == shown
}
