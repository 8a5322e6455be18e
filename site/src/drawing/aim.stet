// Which locks are under a tool, going by what the picture shows.
import ../rules/body { Heading, Spot, roots }
import ../rules/vector { Vector }
import ./camera { Camera, Point }
import ./figure { Figure }
import ./fur { Tuft }

// The millimeters from a tool's center to its edge.
pub const reach = 17.0

pub data Aim { camera: Camera, point: Point }

fn Aim.covers(self, position: Vector) -> Bool {
  (@camera.project(position) - @point).length() <= reach * @camera.scale
}

fn Aim.covers_root(self, spot: Spot) -> Bool {
  @camera.nearness(roots[spot].normal) > 0.05 and @covers(roots[spot].position)
}

// Any part of a lock counts, so a crest can be reached where it stands out against the wall.
fn Aim.covers_hair(self, tuft: Tuft) -> Bool {
  @camera.nearness(tuft.strand.facing) > -0.15 and tuft.strand.points.any(point => @covers(point))
}

pub fn Aim.is_on(self, figure: Figure) -> Bool {
  figure.tufts.any(tuft => @covers_hair(tuft)) or roots.any(root => @covers(root.position))
}

// The comb works at the roots, and on any mat that it's drawn through.
pub fn Aim.comb_headings(self, figure: Figure, stroke: Point) -> Map<Spot, Heading> {
  direction = @camera.right * stroke.x - @camera.up * stroke.y
  combed = figure.tufts.filter(tuft => {
    @covers_root(tuft.spot) or (tuft.lock.is_matted() and @covers_hair(tuft))
  })

  Map.of(combed, tuft => (tuft.spot, roots[tuft.spot].heading_of(direction)))
}

// The scissors reach any loose lock that they can see.
pub fn Aim.tufts_to_trim(self, figure: Figure) -> List<Tuft> {
  figure.tufts.filter(tuft => tuft.lock.is_loose() and @covers_hair(tuft))
}
