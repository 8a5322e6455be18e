// Which way hair lies when it's left alone, and what happens where two flows meet.
import ./body { Heading, Skin, Spot, lock_count, neighbors, roots }
import ./genes { Whorl }
import ./vector { Vector, ramp, up }

// How a lock stands among its neighbors. Each of these runs from 0 to 1.
pub data Relief {
  // The locks around it push together, and lift each other.
  ridge: F64,

  // They lean apart, and show the skin.
  parting: F64,

  // They brush past each other, which is what knots hair.
  friction: F64,
}

pub fn Relief.is_ridge(self) -> Bool { @ridge >= 0.5 }
pub fn Relief.is_parting(self) -> Bool { @parting >= 0.6 }

pub fn center_of(whorl: Whorl) -> Skin { body.skin_at(F64(whorl.along) / 100.0, F64(whorl.around)) }

// The heading of each lock in a coat that has never been combed.
pub fn natural_headings(whorls: [Whorl]) -> List<Heading> {
  claim result.size == lock_count

  centers = whorls.map(center_of)
  List.filled_by(lock_count, spot => natural_heading(spot, whorls, centers))
}

// `centers` has the center of each whorl.
pub fn natural_heading(spot: Spot, whorls: [Whorl], centers: [Skin]) -> Heading {
  root = roots[spot]
  var flow = smooth_flow(root)
  for index, whorl in whorls { flow += whorl_flow(whorl, centers[index].position, root) }
  root.heading_of(flow)
}

// With no whorls, hair runs from nose to rump and slopes down the flanks.
fn smooth_flow(root: Skin) -> Vector {
  root.rumpward - up.flattened(root.normal) * (0.45 * root.fullness())
}

// A whorl's sway falls off steeply, so each rules its own patch and the borders are sharp.
fn whorl_flow(whorl: Whorl, center: Vector, root: Skin) -> Vector {
  offset = root.position - center
  outward = offset.flattened(root.normal).unit()
  angle = whorl.spin.degrees.to_radians()
  sway = (F64(whorl.reach) / max(offset.length(), 1.0)).powi(5)
  (outward * angle.cos() + root.normal.cross(outward) * angle.sin()) * sway
}

pub fn relief_of(headings: [Heading]) -> List<Relief> {
  require headings.size == lock_count
  claim result.size == lock_count

  directions = List.filled_by(lock_count, spot => roots[spot].direction_of(headings[spot]))
  List.filled_by(lock_count, spot => relief_at(spot, directions))
}

fn relief_at(spot: Spot, directions: [Vector]) -> Relief {
  root = roots[spot]
  var closing = 0.0, sliding = 0.0
  for other in neighbors[spot] {
    toward = (roots[other].position - root.position).flattened(root.normal).unit()
    difference = directions[spot] - directions[other]
    closing += difference.dot(toward) / F64(neighbors[spot].size)
    sliding += difference.dot(root.normal.cross(toward)) / F64(neighbors[spot].size)
  }

  // All hair closes in where the body tapers to the rump, but there it just falls off the end.
  // It spreads out from the nose for the same reason, and that isn't a parting.
  fade = 1.0 - ramp(root.along, 0.88, 0.96)
  Relief {
    ridge: ramp(closing, 0.05, 0.4) * fade,
    parting: ramp(-closing, 0.1, 0.4) * ramp(root.along, 0.12, 0.18),
    friction: ramp(sliding.abs(), 0.11, 0.3) * ramp(closing, -0.2, -0.05) * fade,
  }
}

// The shorter way round from one heading to another, from -180 to 179 degrees.
pub fn turn_between(from: Heading, to: Heading) -> Int { (to - from + 180).floor_mod(360) - 180 }

pub fn turned(from: Heading, to: Heading, percent: Int) -> Heading {
  (from + turn_between(from, to) * percent / 100).floor_mod(360)
}
