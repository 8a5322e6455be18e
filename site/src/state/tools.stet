// What each tool does at one place in the picture. hand.stet decides when and where.
import widgets/toasts
import ../drawing/aim { Aim }
import ../drawing/camera { Point }
import ../drawing/clippings { Clipping }
import ../drawing/figure { Figure }
import ../drawing/fur { Tuft }
import ../drawing/strands
import ../rules/body { Spot }
import ../rules/coat
import ../rules/lock
import ../rules/touch { Touch }
import ./bench
import ./falling
import ./touches

pub fn comb(figure: Figure, aim: Aim, step: Point) { apply(:comb(aim.comb_headings(figure, step))) }

pub fn trim(figure: Figure, aim: Aim) {
  tufts = aim.tufts_to_trim(figure).filter(tuft => length_at(tuft.spot) > bench.trim_length)
  apply(:trim(Set.of(tufts.map(tuft => tuft.spot)), bench.trim_length))

  // If that drove the animal off, the cut wasn't made.
  if not bench.is_present { return }
  for tuft in tufts {
    falling.add(Clipping {
      from: aim.camera.project(tuft.strand.points[strands.steps - 2]),
      length: 8.0 + F64(tuft.lock.length - bench.trim_length),
      color: tuft.color,
      seed: tuft.spot,
    })
  }
}

// A figure shows the coat as it was before this move of the hand, and this is how it is now.
fn length_at(spot: Spot) -> Int { bench.pig.map(it => it.coat.locks[spot].length) else 0 }

// Takes hold of hair for a braid, or tells the player that there isn't enough.
pub fn gather(figure: Figure, aim: Aim) -> List<Tuft>? {
  tufts = aim.tufts_to_braid(figure)
  if tufts.size >= coat.fewest_in_braid { return tufts }
  toasts.show(
    "A braid needs loose hair that’s at least {lock.shortest_to_braid} mm long, and not matted."
  )
  none
}

// Hair that hasn't been pulled any way is braided as it lies.
pub fn tie(tufts: [Tuft], pull: Point?) {
  headings = Map.of(tufts, tuft => {
    pulled = pull.map(way => aim.heading_along(way, tuft.spot, bench.camera))
    (tuft.spot, pulled else tuft.lock.heading)
  })

  apply(:braid(headings, bench.ribbon))
}

pub fn untie(figure: Figure, aim: Aim) {
  braid = aim.braid_to_untie(figure) else return toasts.show("There’s no braid there.")
  apply(:untie(braid.number))
}

fn apply(touch: Touch) { touches.add(bench.pig else return, touch) }
