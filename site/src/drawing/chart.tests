import ../rules/founders
import ../rules/pig { Pig }
import ../rules/styles
import ./aim { Aim }
import ./angles { Angle }
import ./camera { Camera }
import ./figure { Figure }

// Strokes down each side in the Top view, measured in the picture's pixels.
data Combing {
  from_spine: Int where 0 <= it <= 50,
  apart: Int where 25 <= it <= 90,
  slant: Int where -10 <= it <= 10,
}

// The animal's mats are worked loose first, and its patience is left out of this.
fn Combing.coat_of(self, pig: Pig) -> Coat {
  var coat = copy pig.coat
  as_it_lies = Map.of(body.spots_where(_ => true), spot => (spot, pig.coat.locks[spot].heading))
  while coat.matted_count() > 0 { coat.apply(:comb(as_it_lies)) }
  (figure, lens) = (Figure(pig.genes, coat), Camera(Angle.top.pose))
  for stroke in 0..=280 / @apart {
    for side in [-1.0, 1.0] {
      start = at(245.0 + F64(stroke * @apart), 320.0 + side * F64(@from_spine))
      course = at(F64(@slant), side * 14.0)
      step = course * (14.0 / course.length())
      for dab in 1..=8 {
        hand = Aim { camera: lens, point: start + step * F64(dab), tool: :comb }
        coat.apply(:comb(hand.comb_headings(figure, step)))
      }
    }
  }

  coat
}

// The share of the spine, from shoulders to hips, that has a parting's disc on it or just beside
// it.
fn Chart.parted_share(self) -> F64 {
  discs = body
    .spots_where(root => root.around.abs() < 15.0)
    .filter(spot => @terrain[spot] == :parting)
    .map(spot => place_of(roots[spot].along, roots[spot].around))
  places = List.filled_by(441, step => place_of(0.38 + 0.001 * F64(step), 0.0))
  F64(places.count(place => discs.any(disc => (disc.x - place.x).abs() <= 6.5))) / F64(places.size)
}

type Founder = Int where 0 <= it < 4

test "however it's combed, a coat is named for a parting only while its map marks one" (
  id: Founder,
  combing: Combing,
) {
  set_time_limit(240s)
  pig = founders.founders()[id]
  var coat = combing.coat_of(pig)
  for _ in 0..3 {
    is_named = styles.styles_of(pig.genes, coat).has(:parting)
    expect not is_named or of_coat(pig.genes.whorls, coat).parted_share() > 0.5
    coat.grow(pig.genes)
  }
}

test "combing down each side from the spine earns any founder the name" {
  set_time_limit(240s)
  pig = founders.founders()[each(0..4)]
  combing = Combing { from_spine: each(0, 12, 24), apart: each(30, 45, 60), slant: each(-5, 0, 5) }
  expect styles.styles_of(pig.genes, combing.coat_of(pig)).has(:parting)
}
