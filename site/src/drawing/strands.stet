// The path that each lock takes through the air. It follows the hair that it lies on, climbs where
// it runs into a ridge, and droops under its own weight.
import ../rules/body { Skin, Spot, lock_count, neighbors, roots }
import ../rules/coat { Coat }
import ../rules/flow { Relief }
import ../rules/vector { Vector, ramp, up }

pub const steps = 6

pub data Strand {
  // From the root to the tip.
  points: List<Vector>,

  // The way that the skin faces under the middle of the strand.
  facing: Vector,
}

// What a strand finds beneath it at each root.
pub data Ground { directions: List<Vector>, relief: List<Relief> }

pub fn Ground.new(coat: Coat) -> Ground {
  directions =
    List.filled_by(lock_count, spot => roots[spot].direction_of(coat.locks[spot].heading))
  Ground { directions, relief: coat.relief() }
}

pub fn Ground.strand_from(self, spot: Spot, length: F64) -> Strand {
  step = length / F64(steps)

  // In a parting, hair is drawn aside and leaves the skin bare.
  var points: List<Vector> = [
    roots[spot].position + @directions[spot] * (4.0 * @relief[spot].parting),
  ]
  var under = spot, course = @directions[spot], climb = 0.0, facing = roots[spot].normal
  for index in 0..steps {
    position = points[index]
    under = root_under(position, under)
    skin = roots[under]
    if index == steps / 2 { facing = skin.normal }

    // A strand gives way to hair that's going its own way, and rears up against any that isn't.
    agreement = course.dot(@directions[under])
    climb =
      max(climb, ramp(@relief[under].ridge, 0.25, 0.95) * (0.8 + 0.2 * ramp(agreement, 0.5, -0.2)))
    if agreement > 0.0 { course = course.toward(@directions[under], 0.4) }
    course = course.flattened(skin.normal).unit()

    grown = step * F64(index + 1)
    lying = course + skin.normal * lift_to_lie(position, skin, grown, step)
    standing = skin.normal + course * 0.12
    weight = ramp(grown, 12.0, 70.0) * (1.0 - 0.8 * climb) * ramp(skin.normal.y, 0.9, 0.0)

    // The top of a very tall crest crumples.
    stride = step * (1.0 - 0.5 * climb * ramp(grown, 40.0, 75.0))
    next = position + (lying.toward(standing, climb) - up * (1.1 * weight)).unit() * stride
    points.push(Vector { ..next, y: max(next.y, 1.0) })
  }

  Strand { points, facing }
}

// The slope that brings a strand to its place in the pile, which is higher the longer it has grown.
// Under the widest part of the body nothing holds it against the skin, so it hangs free.
fn lift_to_lie(position: Vector, skin: Skin, grown: F64, step: F64) -> F64 {
  height = (position - skin.position).dot(skin.normal)
  slope = (min(0.5 * grown, 4.0 + 0.17 * grown) - height) / max(step, 0.1)
  slope.clamp(-0.6 * ramp(skin.normal.y, -0.2, 0.3), 0.8)
}

// Walks from root to root, for as long as that gets nearer.
pub fn root_under(position: Vector, start: Spot) -> Spot {
  var best = start, least = roots[start].position.distance_to(position)
  loop {
    from = best
    for other in neighbors[from] {
      distance = roots[other].position.distance_to(position)
      if distance < least { (best, least) = (other, distance) }
    }

    if best == from { return best }
  }
}
