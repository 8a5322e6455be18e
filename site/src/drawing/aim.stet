// Which locks are under a tool, going by what the picture shows.
import browser
import ../rules/body { Heading, Spot, roots }
import ../rules/coat { fewest_in_braid }
import ../rules/lock { Braid }
import ../rules/touch { Tool }
import ../rules/vector { Vector }
import ./area { Area }
import ./camera { Camera, Point }
import ./figure { Figure, Manner }
import ./fur { Tuft }
import ./plaits
import ./shapes { at }

// The millimeters from a tool's center to its edge.
pub table reach_of(tool: Tool) -> F64 {
  :comb or :scissors => 17.0
  :ribbon            => 23.0
  :fingers           => 12.0
}

pub data Aim { camera: Camera, point: Point, reach: F64 }

fn Aim.covers(self, position: Vector) -> Bool {
  (@camera.project(position) - @point).length() <= @reach * @camera.scale
}

// No tool reaches through the body.
fn Aim.reaches(self, position: Vector) -> Bool {
  @covers(position) and not body.blocks(position, @camera.toward)
}

fn Aim.covers_root(self, spot: Spot) -> Bool {
  @camera.nearness(roots[spot].normal) > 0.05 and @reaches(roots[spot].position)
}

// Any part of a lock counts, so a crest can be reached where it stands out against the wall.
fn Aim.covers_hair(self, tuft: Tuft) -> Bool { tuft.strand.points.any(point => @reaches(point)) }

fn Aim.covers_near_hair(self, tuft: Tuft) -> Bool {
  @camera.nearness(tuft.strand.facing) > -0.15 and @covers_hair(tuft)
}

pub fn Aim.is_on(self, figure: Figure) -> Bool {
  figure.tufts.any(tuft => @covers_near_hair(tuft))
    or roots.any(root => @covers(root.position))
    or figure.plaits.any(plait => plait.points.any(point => @covers(point)))
}

pub fn Aim.is_on_a_tail(self, figure: Figure) -> Bool {
  figure.plaits.any(plait => Aim { ..self, reach: plaits.tail_radius }.covers(plait.tail()))
}

// The comb works at the roots, and on any mat that it's drawn through.
pub fn Aim.comb_headings(self, figure: Figure, stroke: Point) -> Map<Spot, Heading> {
  combed = figure.tufts.filter(tuft => {
    @covers_root(tuft.spot) or (tuft.lock.is_matted() and @covers_near_hair(tuft))
  })

  Map.of(combed, tuft => (tuft.spot, heading_along(stroke, tuft.spot, @camera)))
}

// The heading that a lock gets from being drawn this way across the picture.
pub fn heading_along(stroke: Point, spot: Spot, camera: Camera) -> Heading {
  roots[spot].heading_of(camera.right * stroke.x - camera.up * stroke.y)
}

// The scissors reach any loose lock that they can see.
pub fn Aim.tufts_to_trim(self, figure: Figure) -> List<Tuft> {
  figure.tufts.filter(tuft => tuft.lock.is_loose() and @covers_near_hair(tuft))
}

// A braid is gathered at the roots if there are enough, and otherwise by the hair that hangs under
// the hand. Hair that stands out from the far side comes last, since the near side's may be over
// it.
pub fn Aim.tufts_to_braid(self, figure: Figure) -> List<Tuft> {
  usable = figure.tufts.filter(tuft => tuft.lock.can_braid())
  rooted = usable.filter(tuft => @covers_root(tuft.spot))
  if rooted.size >= fewest_in_braid { return rooted }
  near = usable.filter(tuft => @covers_near_hair(tuft))
  if near.size >= fewest_in_braid { near } else { usable.filter(tuft => @covers_hair(tuft)) }
}

// The braid that shows nearest to the middle of the hand, by its plait or by the hair that's in it.
pub fn Aim.braid_to_untie(self, figure: Figure) -> Braid? {
  nearby = figure.plaits.filter(plait => {
    plait.area(@camera).overlaps(@area())
      or figure.tufts.any(it => it.lock.braid == plait.braid and it.area(@camera).overlaps(@area()))
  })

  showing = nearby.filter_map(plait => (try @distance_to(plait.braid, figure), plait.braid))
  showing.min_by(((distance, _)) => distance).map(((_, braid)) => braid)
}

fn Aim.area(self) -> Area { area.around(@point, @reach * @camera.scale) }

// How many pixels away a braid shows, if that's within reach. The body, an ear, loose hair or
// another braid may hide any of it, so this paints the patch under the hand and looks.
fn Aim.distance_to(self, braid: Braid, figure: Figure) -> F64? {
  radius = (@reach * @camera.scale).to_int() else panic("a tool's reach is a few pixels")
  side = 2 * radius + 1
  patch = document.create_element("canvas")
  patch.width = side
  patch.height = side
  pen = patch.get_context("2d", will_read_frequently: true) else panic("a new canvas has a pen")
  pen.translate(F64(side) / 2.0 - @point.x, F64(side) / 2.0 - @point.y)
  figure.paint(pen, @camera, manner: Manner { within: @area(), only_braid: braid })

  pixels = pen.get_image_data(0, 0, side, side).data.list()
  var distances = List<F64>()
  for index in 0..side * side {
    distance = at(F64(index % side - radius), F64(index / side - radius)).length()
    is_mostly_braid = pixels[4 * index + 3] >= 128
    if is_mostly_braid and distance <= F64(radius) { distances.push(distance) }
  }

  distances.min()
}
