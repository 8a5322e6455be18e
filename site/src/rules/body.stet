// The shape of a guinea pig, and the places on it where locks of hair take root.
//
// A place on the skin has two coordinates. `along` runs from 0 at the nose to 1 at the rump, and
// `around` is in degrees from the spine, positive on the animal's right.
import ./vector { Vector, ramp }

pub const lock_count = 720

// A root's position in `roots`, which is also its lock's position in a coat.
pub type Spot = Int where 0 <= it < lock_count

// An angle on the skin, in degrees. 0 is toward the rump, and 90 is round toward the right flank.
pub type Heading = Int where 0 <= it < 360

// The belly, which is further round than this, has no hair that can be groomed.
pub const widest_around = 128.0

// The degrees to each side that count as the spine.
const spine_edge = 15.0

pub type Region = left | spine | right

const neighbor_count = 6

// Slices through the body from nose to rump, about 25 mm of skin apart. Each has its center at x
// and y, and its radius in z.
const slices: List<Vector> = [
  Vector { x: 118.0, y: 48.0, z: 0.0 },
  Vector { x: 111.0, y: 50.0, z: 21.0 },
  Vector { x: 93.0, y: 57.0, z: 37.0 },
  Vector { x: 70.0, y: 62.0, z: 47.0 },
  Vector { x: 46.0, y: 62.0, z: 50.0 },
  Vector { x: 21.0, y: 60.0, z: 52.0 },
  Vector { x: -4.0, y: 60.0, z: 57.0 },
  Vector { x: -29.0, y: 61.0, z: 61.0 },
  Vector { x: -54.0, y: 61.0, z: 61.0 },
  Vector { x: -78.0, y: 58.0, z: 56.0 },
  Vector { x: -98.0, y: 54.0, z: 43.0 },
  Vector { x: -111.0, y: 51.0, z: 23.0 },
  Vector { x: -116.0, y: 50.0, z: 0.0 },
]

// A place on the skin, with the directions that lead out of it and across it.
pub data Skin {
  along: F64,
  around: F64,
  position: Vector,
  normal: Vector,
  rumpward: Vector,
  rightward: Vector,
}

pub const roots: List<Skin> = plant_roots()
pub const neighbors: List<List<Spot>> = roots.map(root => nearest_to(root))

pub fn skin_at(along: F64, around: F64) -> Skin {
  position = position_at(along, around)
  rightward = (position_at(along, around + 0.1) - position).unit()
  normal = (position_at(along + 0.001, around) - position).cross(rightward).unit()
  Skin { along, around, position, normal, rumpward: rightward.cross(normal), rightward }
}

pub fn Skin.direction_of(self, heading: Heading) -> Vector {
  angle = F64(heading).to_radians()
  @rumpward * angle.cos() + @rightward * angle.sin()
}

pub fn Skin.heading_of(self, direction: Vector) -> Heading {
  angle = direction.dot(@rightward).atan2(direction.dot(@rumpward))
  angle.to_degrees().round().to_int_clamped(-180, 180).floor_mod(360)
}

// How long hair grows here, as a share of the longest. It stays short on the muzzle and around the
// eyes, and the forelock begins further forward than the whiskers on the cheeks.
pub fn Skin.fullness(self) -> F64 {
  hairline = 0.15 + 0.09 * ramp(@around.abs(), 15.0, 50.0)
  0.1 + 0.9 * ramp(@along, hairline, hairline + 0.16)
}

pub fn region_at(around: F64) -> Region {
  if around.abs() < spine_edge { :spine } else if around < 0.0 { :left } else { :right }
}

expect [-15.0, -14.9, 14.9, 15.0].map(region_at) == [:left, :spine, :spine, :right]

pub fn radius_at(along: F64) -> F64 { slice_at(along).z }

// The slice at each millimeter behind the nose.
const cross_sections = {
  fine = List.filled_by(1001, step => slice_at(F64(step) / 1000.0))
  List.filled_by(234, behind => fine[fine.partition_point(it => it.x > slices[0].x - F64(behind))])
}

// A line of sight is tried at every few millimeters. It starts clear of the skin that its point may
// be on, and goes on for longer than the body is.
const sight_start = 8
const sight_end = 240
const sight_step = 4

// A point of that line is inside the body if it's more than this many millimeters under the skin.
// The line may dip further between two steps, which is why README.md allows a graze of 3 mm.
const least_depth = 2.0

// Whether a line of sight from a point, in a direction of length 1, passes through the body. One
// that only grazes the skin doesn't.
pub fn blocks(from: Vector, direction: Vector) -> Bool {
  for distance in sight_start..sight_end by sight_step {
    point = from + direction * F64(distance)
    behind = (slices[0].x - point.x).round().to_int() else continue
    section = cross_sections.get(behind) else continue
    from_center = Vector { y: point.y - section.y, z: point.z }.length()
    if from_center < section.z - least_depth { return true }
  }

  false
}

fn position_at(along: F64, around: F64) -> Vector {
  slice = slice_at(along)
  angle = around.to_radians()
  Vector { x: slice.x, y: slice.y + slice.z * angle.cos(), z: slice.z * angle.sin() }
}

// Follows a Catmull-Rom spline through the slices.
fn slice_at(along: F64) -> Vector {
  scaled = along * F64(slices.size - 1)
  index = scaled.floor().to_int_clamped(0, slices.size - 2)
  t = scaled - F64(index)
  (a, b, c, d) = (slice(index - 1), slice(index), slice(index + 1), slice(index + 2))
  bend = a * 2.0 - b * 5.0 + c * 4.0 - d
  twist = (b - c) * 3.0 + d - a
  b + (c - a + (bend + twist * t) * t) * (t / 2.0)
}

// The outline goes on past each end as its own mirror image, which rounds the nose and the rump.
fn slice(index: Int) -> Vector {
  if 0 <= index < slices.size { return slices[index] }
  mirrored = slices[if index < 0 { 1 } else { slices.size - 2 }]
  Vector { ..mirrored, z: -mirrored.z }
}

// Spreads the roots evenly, as a sunflower does its seeds. Each is the same area of skin further
// back than the last, and a golden share of the way further round.
fn plant_roots() -> List<Skin> {
  steps = 4000
  girths = List.filled_by(steps, step => radius_at((F64(step) + 0.5) / F64(steps)))
  area_each = girths.sum() / F64(lock_count)
  var planted = List<Skin>(), area = 0.0
  for step, girth in girths {
    area += girth
    if area < (F64(planted.size) + 0.5) * area_each { continue }
    share = (F64(planted.size) * 0.6180339887).floor_mod(1.0)
    planted.push(skin_at(F64(step) / F64(steps), (2.0 * share - 1.0) * widest_around))
  }

  planted
}

fn nearest_to(root: Skin) -> List<Spot> {
  var spots = spots_where(other => 0.0 < other.position.distance_to(root.position) < 25.0)
  spots.sort_by(spot => roots[spot].position.distance_to(root.position))
  spots.truncate(neighbor_count)
  spots
}

pub fn spots_where(is_wanted: fn(Skin) -> Bool) -> List<Spot> {
  var spots = List<Spot>()
  for spot in 0..lock_count {
    if is_wanted(roots[spot]) { spots.push(spot) }
  }

  spots
}
