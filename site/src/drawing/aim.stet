// Which locks are under a tool, going by what the picture shows.
import ../rules/body { Heading, Spot, roots }
import ../rules/lock { Braid }
import ../rules/touch { Tool }
import ../rules/vector { Vector }
import ./camera { Camera, Point }
import ./figure { Figure }
import ./fur { Tuft }

// The millimeters from a tool's center to its edge.
pub table reach_of(tool: Tool) -> F64 {
  :comb or :scissors => 17.0
  :ribbon            => 23.0
  :fingers           => 12.0
}

pub data Aim { camera: Camera, point: Point, reach: F64 }

fn Aim.covers(self, position: Vector) -> Bool {
  (@camera.project(position) - @point).length() <= @reach * @camera.scale
}

fn Aim.covers_root(self, spot: Spot) -> Bool {
  @camera.nearness(roots[spot].normal) > 0.05 and @covers(roots[spot].position)
}

// Any part of a lock counts, so a crest can be reached where it stands out against the wall.
fn Aim.covers_hair(self, tuft: Tuft) -> Bool {
  @camera.nearness(tuft.strand.facing) > -0.15 and tuft.strand.points.any(point => @covers(point))
}

pub fn Aim.is_on(self, figure: Figure) -> Bool {
  figure.tufts.any(tuft => @covers_hair(tuft))
    or roots.any(root => @covers(root.position))
    or @braid_to_untie(figure) is not none
}

// The comb works at the roots, and on any mat that it's drawn through.
pub fn Aim.comb_headings(self, figure: Figure, stroke: Point) -> Map<Spot, Heading> {
  combed = figure.tufts.filter(tuft => {
    @covers_root(tuft.spot) or (tuft.lock.is_matted() and @covers_hair(tuft))
  })

  Map.of(combed, tuft => (tuft.spot, heading_along(stroke, tuft.spot, @camera)))
}

// The heading that a lock gets from being drawn this way across the picture.
pub fn heading_along(stroke: Point, spot: Spot, camera: Camera) -> Heading {
  roots[spot].heading_of(camera.right * stroke.x - camera.up * stroke.y)
}

// The scissors reach any loose lock that they can see.
pub fn Aim.tufts_to_trim(self, figure: Figure) -> List<Tuft> {
  figure.tufts.filter(tuft => tuft.lock.is_loose() and @covers_hair(tuft))
}

pub fn Aim.tufts_to_braid(self, figure: Figure) -> List<Tuft> {
  figure.tufts.filter(tuft => tuft.lock.can_braid() and @covers_root(tuft.spot))
}

// A braid can be taken by its plait or by its roots.
pub fn Aim.braid_to_untie(self, figure: Figure) -> Braid? {
  if figure.plaits.last_where(plait => plait.points.any(point => @covers(point))) is some(plait) {
    return plait.braid
  }

  figure.tufts.first_where(tuft => not tuft.lock.is_loose() and @covers_root(tuft.spot))?.lock.braid
}
