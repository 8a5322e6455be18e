// Each style is made here by following its recipe, on animals that a player really has.
import ./body { Skin }
import ./herd { Herd }
import ./pig { Pig }
import ./samples
import ./lock
import ./founders

fn founder(name: Str) -> Pig {
  Herd().pigs.values().first_where(it => it.name == name) else panic("there's no such founder")
}

fn Pig.styles(self) -> List<Style> { styles_of(@genes, @coat) }

// One stroke of the comb passes over a lock about six times.
fn Pig.comb(edit self, spots: [Spot], heading: fn(Skin) -> Heading) {
  for _ in 0..6 {
    @groom(:comb(Map.of(spots, spot => (spot, heading(roots[spot])))))
  }
}

fn Pig.trim(edit self, length: lock.Millimeters, is_cut: fn(Skin) -> Bool) {
  @groom(:trim(Set.of(body.spots_where(is_cut)), length))
}

fn Pig.braid(edit self, along: F64, around: F64) {
  place = body.skin_at(along, around).position
  @groom(samples.braid_of(body.spots_where(it => it.position.distance_to(place) < 23.0), :red))
}

fn Pig.comb_out_mats(edit self) {
  while @coat.matted_count() > 0 and not @is_away {
    mats = body.spots_where(_ => true).filter(spot => @coat.locks[spot].is_matted())
    @comb(mats, _ => 0)
  }
}

fn pups(mother: Str, father: Str) -> List<Genes> {
  (mothers, fathers) = (founder(mother).genes, founder(father).genes)
  List.filled_by(200, luck => genes.inherit(mothers, fathers, luck).genes)
}

test "the founders start with next to no style" {
  expect Herd().pigs.values().map(it => it.styles()) == [[], [], [:comb_over], [:comb_over]]
}

test "a parting and a comb-over are combed, and grow out" {
  var parted = founder("Biscuit"), swept = founder("Biscuit")
  parted.comb(back, root => if root.around < 0.0 { 270 } else { 90 })
  swept.comb(back, _ => 270)
  expect (parted.styles(), swept.styles()) == ([:parting], [:comb_over])
  parted.rest()
  parted.rest()
  expect not parted.styles().has(:parting)
}

test "a combed mohawk can go punk, but it falls by the next visit" {
  var biscuit = founder("Biscuit")
  biscuit.comb(back, root => if root.around < 0.0 { 90 } else { 270 })
  expect biscuit.styles() == [:mohawk]
  biscuit.trim(15, root => root.around.abs() > 45.0 and root.along > 0.3)
  expect biscuit.styles().has(:punk)
  biscuit.rest()
  expect not biscuit.styles().has(:mohawk)
}

test "the least patient founder sits through any haircut" {
  var lion = founder("Pepper"), mullet = founder("Pepper"), velvet = founder("Pepper")
  lion.trim(15, root => root.along > 0.5)
  mullet.trim(15, root => root.along < 0.55)
  velvet.trim(10, _ => true)
  expect [lion, mullet, velvet].map(it => it.styles()[0]) == [:lion, :mullet, :velvet]
}

test "pigtails are on opposite sides, and a maypole has five braids" {
  var even = founder("Biscuit"), lopsided = founder("Biscuit")
  for around in [-50.0, 50.0] { even.braid(0.45, around) }
  for along in [0.45, 0.7] { lopsided.braid(along, 50.0) }
  expect (even.styles(), lopsided.styles()) == ([:pigtails], [])
  for around in [-50.0, 50.0] { even.braid(0.7, around) }
  expect not even.styles().has(:maypole)
  even.braid(0.85, 0.0)
  expect even.styles().has(:maypole)
}

test "care makes a ballgown, and neglect a haystack" {
  var biscuit = founder("Biscuit"), clementine = founder("Clementine")
  for _ in 0..3 {
    biscuit.rest()
    biscuit.comb_out_mats()
  }

  for _ in 0..4 { clementine.rest() }
  expect (biscuit.styles(), clementine.styles()) == ([:ballgown], [:haystack])
}

test "a fair share of Pepper and Truffle's pups have a mohawk that lasts, and some become accidents" {
  ridged = pups("Pepper", "Truffle").filter(has_born_ridge)
  expect 30 <= ridged.size <= 90
  expect ridged.all(it => samples.pig_after(3, it).styles().has(:permanent_mohawk))
  expect ridged.count(it => samples.pig_after(6, it).styles().has(:accident)) > ridged.size / 2
  expect not samples.pig_after(0, ridged[0]).styles().has(:mohawk)
}

test "some of Clementine's pups grow a rosette garden" {
  whorled = pups("Clementine", "Truffle").first_where(it => it.whorls.size >= 5) else panic("none")
  expect samples.pig_after(1, whorled).styles().has(:rosettes)
}

test "two braids are pigtails just when one is on each flank, wherever they're tied" {
  biscuit = founder("Biscuit")
  places = [-80.0, -50.0, -25.0, -5.0, 0.0, 5.0, 25.0, 50.0, 80.0]
  for front in places {
    for behind in places {
      var braided = copy biscuit
      braided.braid(0.45, front)
      braided.braid(0.72, behind)
      expect braided.coat.braids().size == 2
      is_one_each_side = min(front, behind) <= -25.0 and max(front, behind) >= 25.0
      expect (front, behind, braided.styles().has(:pigtails)) == (front, behind, is_one_each_side)
    }
  }
}

test "the quick search for a born ridge agrees with a look at the whole coat" {
  parents =
    founders.founders().map(it => it.genes) + List.filled_by(4, luck => genes.foundling(luck))
  pups = List.filled_by(800, luck => genes.inherit(parents[2], parents[luck % 8], luck).genes)
  expect pups.count(has_born_ridge) >= 10
  for pup in pups {
    expect has_born_ridge(pup) == is_ridge(lies_of(flow.natural_headings(pup.whorls)))
  }
}
