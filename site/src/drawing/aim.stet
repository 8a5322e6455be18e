// Which locks are under a tool, going by what the picture shows.
import browser
import ../rules/body { Heading, Spot, roots }
import ../rules/coat { fewest_in_braid }
import ../rules/lock { Braid }
import ../rules/touch { Tool }
import ../rules/vector { Vector }
import ./area { Area }
import ./camera { Camera, Point }
import ./figure { Figure, Manner }
import ./fur { Tuft }
import ./plaits { Plait }
import ./shapes { at }

// The millimeters from a tool's center to its edge.
pub table reach_of(tool: Tool) -> F64 {
  :comb or :scissors => 17.0
  :ribbon            => 23.0
  :fingers           => 12.0
}

pub data Aim { camera: Camera, point: Point, tool: Tool }

// The radius of the tool's ring, in pixels.
fn Aim.radius(self) -> F64 { reach_of(@tool) * @camera.scale }

fn Aim.pixels_to(self, position: Vector) -> F64 { (@camera.project(position) - @point).length() }

// This goes by the flat picture, so the position may be behind the body.
fn Aim.has_in_ring(self, position: Vector) -> Bool { @pixels_to(position) <= @radius() }

// A tool reaches what's in its ring, but never through the body.
fn Aim.reaches(self, position: Vector) -> Bool {
  @has_in_ring(position) and not body.blocks(position, @camera.toward)
}

fn Aim.reaches_root(self, spot: Spot) -> Bool {
  @camera.faces_root(roots[spot].normal) and @reaches(roots[spot].position)
}

// Any part of a lock counts, so a crest can be reached where it stands out against the wall.
fn Aim.reaches_hair(self, tuft: Tuft) -> Bool { tuft.strand.points.any(point => @reaches(point)) }

fn Aim.reaches_near_hair(self, tuft: Tuft) -> Bool {
  @camera.has_on_near_side(tuft.strand.facing) and @reaches_hair(tuft)
}

// Whether a press here is on the animal. One that isn't turns the table.
pub fn Aim.is_on(self, figure: Figure) -> Bool {
  figure.tufts.any(tuft => @reaches_near_hair(tuft))
    or roots.any(root => @has_in_ring(root.position))
    or figure.plaits.any(plait => plait.points.any(point => @has_in_ring(point)))
    or figure.plaits.any(plait => @could_untie_by_tassel(plait))
}

// A tassel hangs so far past its plait's last point that the ring can be on it and miss the plait.
// Untie takes a braid by its tassel too. No other tool has work there, so they turn the table.
fn Aim.could_untie_by_tassel(self, plait: Plait) -> Bool {
  @tool == :fingers and @pixels_to(plait.tail()) <= plaits.tail_radius * @camera.scale
}

// The comb works at the roots, and on any mat that it's drawn through.
pub fn Aim.comb_headings(self, figure: Figure, stroke: Point) -> Map<Spot, Heading> {
  combed = figure.tufts.filter(tuft => {
    @reaches_root(tuft.spot) or (tuft.lock.is_matted() and @reaches_near_hair(tuft))
  })

  Map.of(combed, tuft => (tuft.spot, heading_along(stroke, tuft.spot, @camera)))
}

// The heading that a lock gets from being drawn this way across the picture.
pub fn heading_along(stroke: Point, spot: Spot, camera: Camera) -> Heading {
  roots[spot].heading_of(camera.right * stroke.x - camera.up * stroke.y)
}

// The scissors reach any loose lock that they can see.
pub fn Aim.tufts_to_trim(self, figure: Figure) -> List<Tuft> {
  figure.tufts.filter(tuft => tuft.lock.is_loose() and @reaches_near_hair(tuft))
}

// A braid is gathered at the roots if there are enough, and otherwise by the hair that hangs under
// the hand. Hair that stands out from the far side comes last, since the near side's may be over
// it.
pub fn Aim.tufts_to_braid(self, figure: Figure) -> List<Tuft> {
  usable = figure.tufts.filter(tuft => tuft.lock.can_braid())
  rooted = usable.filter(tuft => @reaches_root(tuft.spot))
  if rooted.size >= fewest_in_braid { return rooted }
  near = usable.filter(tuft => @reaches_near_hair(tuft))
  if near.size >= fewest_in_braid { near } else { usable.filter(tuft => @reaches_hair(tuft)) }
}

// The braid that shows nearest to the middle of the hand, by its plait or by the hair that's in it.
pub fn Aim.braid_to_untie(self, figure: Figure) -> Braid? {
  nearby = figure.plaits.filter(plait => {
    plait.area(@camera).overlaps(@area())
      or figure.tufts.any(it => it.lock.braid == plait.braid and it.area(@camera).overlaps(@area()))
  })

  showing = nearby.filter_map(plait => {
    (try @paint_braid(plait.braid, figure).nearest_painted(), plait.braid)
  })

  showing.min_by(((distance, _)) => distance).map(((_, braid)) => braid)
}

fn Aim.area(self) -> Area { area.around(@point, @radius()) }

// A square of the picture, with the middle of the hand on its middle pixel. Each pixel has four
// bytes, and the last says how much of it is painted.
data Patch { radius: Int, bytes: List<u8> }

// What shows of a braid under the hand. The body, an ear, loose hair or another braid may hide any
// of it, so this paints them all on a canvas of its own, and reads that back. That's slow.
fn Aim.paint_braid(self, braid: Braid, figure: Figure) -> Patch {
  radius = @radius().to_int() else panic("a tool's reach is a few pixels")
  side = 2 * radius + 1
  sheet = document.create_element("canvas")
  sheet.width = side
  sheet.height = side
  pen = sheet.get_context("2d", will_read_frequently: true) else panic("a new canvas has a pen")
  pen.translate(F64(side) / 2.0 - @point.x, F64(side) / 2.0 - @point.y)
  figure.paint(pen, @camera, manner: Manner { within: @area(), only_braid: braid })
  Patch { radius, bytes: pen.get_image_data(0, 0, side, side).data.list() }
}

// How far from the middle the nearest mostly painted pixel is, if one is within the ring.
fn Patch.nearest_painted(self) -> F64? {
  side = 2 * @radius + 1
  var distances = List<F64>()
  for index in 0..side * side {
    distance = at(F64(index % side - @radius), F64(index / side - @radius)).length()
    is_mostly_painted = @bytes[4 * index + 3] >= 128
    if is_mostly_painted and distance <= F64(@radius) { distances.push(distance) }
  }

  distances.min()
}
