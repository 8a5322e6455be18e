// The hairstyles that have names, and how each is recognized in a coat.
import ./body { Heading, Region, Spot, roots }
import ./coat { Coat }
import ./flow
import ./genes { Genes }

// A coat may be in several styles at once, and they're named in this order.
pub table Style    | title: Str             | recipe: Str {
  accident         | "Magnificent accident" | "A permanent mohawk, left to grow long and matted."
  punk             | "Punk"                 | "A mohawk, with both flanks trimmed short."
  permanent_mohawk | "Permanent mohawk"     | "Breed a pup with whorls on both flanks, and let it grow."
  mohawk           | "Mohawk"               | "Comb both sides up toward the spine, from shoulders to hips."
  maypole          | "Maypole"              | "Five braids or more."
  pigtails         | "Pigtails"             | "Just two braids, one on each side."
  parting          | "Tidy center parting"  | "In the Top view, comb down each side from the spine, and leave no mats on the back."
  lion             | "Little lion"          | "Keep a long mane, and trim short all that’s behind the shoulders."
  mullet           | "Mullet"               | "Trim the front half short, and keep the rump long."
  velvet           | "Velvet"               | "Trim the whole coat to 10 mm."
  rosettes         | "Rosette garden"       | "Breed five whorls or more, and keep the grown coat nearly free of mats."
  ballgown         | "Ballgown"             | "Grow a coat to 80 mm, and keep it nearly free of mats."
  haystack         | "Haystack"             | "Let 150 locks mat."
  comb_over        | "Comb-over"            | "Sweep long hair across the spine, all to one side."
}

// A stretch of the back, with the locks on each side of the spine.
data Stretch { left: List<Spot>, right: List<Spot> }

// How the two sides of a stretch lean.
type Lie = together | apart | leftward | rightward | plain

// The back runs from the shoulders to the hips. These are shares of the body's length.
const back_start = 0.38
const back_length = 0.44

const stretch_count = 8
const stretch_length = back_length / F64(stretch_count)

const stretches =
  List.filled_by(stretch_count, index => stretch_from(back_start + stretch_length * F64(index)))

const stretches_in_ridge = 5

const trunk = body.spots_where(root => root.along > 0.4)

const back = body.spots_where(root => {
  back_start < root.along < back_start + back_length and root.around.abs() < 35.0
})

const spine = back.filter(spot => body.region_at(roots[spot].around) == :spine)
const places_on_spine = List.filled_by(111, index => back_start + back_length / 110.0 * F64(index))
const flanks = trunk.filter(spot => 55.0 < roots[spot].around.abs() < 110.0)
const shoulders = body.spots_where(root => 0.33 < root.along < 0.47)
const hindquarters = body.spots_where(root => root.along > 0.65)

fn stretch_from(along: F64) -> Stretch {
  near = body.spots_where(
    root => along <= root.along < along + stretch_length and 8.0 < root.around.abs() < 38.0
  )
  Stretch {
    left: near.filter(spot => roots[spot].around < 0.0),
    right: near.filter(spot => roots[spot].around > 0.0),
  }
}

// The measurements that styles are judged by.
data Survey { coat: Coat, whorls: Int, mats: Int, lies: List<Lie>, has_born_ridge: Bool }

pub fn styles_of(genes: Genes, coat: Coat) -> List<Style> {
  survey = Survey {
    coat,
    whorls: genes.whorls.size,
    mats: coat.matted_count(),
    lies: lies_of(coat.locks.map(lock => lock.heading)),
    has_born_ridge: has_born_ridge(genes),
  }

  Style.all.filter(style => survey.shows(style))
}

// Whether the whorls alone push the hair together along the spine. The nursery asks this of
// thousands of pups, so it looks at no more locks than it has to.
pub fn has_born_ridge(genes: Genes) -> Bool {
  centers = genes.whorls.map(flow.center_of)
  var possible = stretches.size
  for stretch in stretches {
    is_together = lean(stretch.left, spot => flow.natural_heading(spot, genes.whorls, centers)) == 1
      and lean(stretch.right, spot => flow.natural_heading(spot, genes.whorls, centers)) == -1
    if not is_together { possible -= 1 }
    if possible < stretches_in_ridge { return false }
  }

  true
}

fn is_ridge(lies: [Lie]) -> Bool { lies.count(lie => lie == :together) >= stretches_in_ridge }

// Whether the map marks a parting along most of the spine. Its mark for one lock reaches 2% of the
// body's length each way.
fn is_parted(coat: Coat) -> Bool {
  relief = coat.relief()
  marks = spine.filter(spot => relief[spot].is_parting()).map(spot => roots[spot].along)
  parted = places_on_spine.count(place => marks.any(mark => (mark - place).abs() <= 0.02))
  2 * parted > places_on_spine.size
}

fn Survey.shows(self, style: Style) -> Bool {
  match style {
    :accident => @shows(:permanent_mohawk) and @length(spine) >= 45 and @mats >= 25
    :punk => @shows(:mohawk) and @length(flanks) <= 22
    :permanent_mohawk => @shows(:mohawk) and @has_born_ridge
    :mohawk => is_ridge(@lies) and @length(spine) >= 25
    :maypole => @coat.braids().size >= 5
    :pigtails => @coat.braids().values().map(region_of) is ([:left, :right] | [:right, :left])
    :parting => {
      @count(:apart) >= 6
        and @length(back) >= 25
        and back.all(spot => not @coat.locks[spot].is_matted())
        and is_parted(@coat)
    }
    :lion => @length(shoulders) >= 35 and @length(hindquarters) <= 22
    :mullet => @length(shoulders) <= 22 and @length(hindquarters) >= 40
    :velvet => @length(trunk) <= 12 and @length(shoulders) <= 12
    :rosettes => @whorls >= 5 and @length(trunk) >= 25 and @mats <= 10
    :ballgown => @length(trunk) >= 80 and @mats <= 10
    :haystack => @mats >= 150
    :comb_over => max(@count(:leftward), @count(:rightward)) >= 7 and @length(back) >= 40
  }
}

fn Survey.count(self, wanted: Lie) -> Int { @lies.count(lie => lie == wanted) }

// The mean length of some locks.
fn Survey.length(self, spots: [Spot]) -> Int {
  spots.sum(spot => Int(@coat.locks[spot].length)) / spots.size
}

// Where the middle of a braid's roots is.
fn region_of(spots: [Spot]) -> Region {
  body.region_at(spots.sum(spot => roots[spot].around) / F64(spots.size))
}

fn lies_of(headings: [Heading]) -> List<Lie> {
  stretches.map(
    stretch => lie_of(
      lean(stretch.left, spot => headings[spot]),
      lean(stretch.right, spot => headings[spot]),
    )
  )
}

fn lie_of(left: Int, right: Int) -> Lie {
  match (left, right) {
    (1, -1) => :together
    (-1, 1) => :apart
    (-1, -1) => :leftward
    (1, 1) => :rightward
    else => :plain
  }
}

// 1 if these locks lean clearly to the animal's right, -1 if to its left, and otherwise 0.
fn lean(spots: [Spot], heading_at: fn(Spot) -> Heading) -> Int {
  mean = spots.sum(spot => F64(heading_at(spot)).to_radians().sin()) / F64(spots.size)
  if mean > 0.4 { 1 } else if mean < -0.4 { -1 } else { 0 }
}
