// A braid: its locks run from their roots to a knot, and a plait hangs from there.
import browser
import ../rules/body { Spot, roots }
import ../rules/coat { Coat }
import ../rules/lock { Braid, Ribbon }
import ../rules/vector { Vector, up }
import ./area { Area }
import ./camera { Camera, Point }
import ./colors { Color, jitter }
import ./fur { Tuft }
import ./shapes { Pen, at, fill_disc, fill_oval }
import ./strands { Ground, Strand }

// The millimeters from one crossing of a plait to the next.
const pitch = 5.5

const knot_height = 11.0

pub table color_of(ribbon: Ribbon) -> Color {
  :red    => Color { r: 222.0, g: 48.0, b: 72.0 }
  :yellow => Color { r: 250.0, g: 204.0, b: 40.0 }
  :teal   => Color { r: 30.0, g: 176.0, b: 196.0 }
  :violet => Color { r: 150.0, g: 92.0, b: 214.0 }
}

pub data Plait {
  braid: Braid,

  // From the knot to the ribbon.
  points: List<Vector>,
  facing: Vector,
  thickness: F64,

  // A braid across two patches has strands of both colors.
  colors: List<Color>,
}

pub fn Plait.new(
  braid: Braid,
  spots: [Spot],
  coat: Coat,
  ground: Ground,
  colors: List<Color>,
) -> Plait {
  var center = Vector {}, course = Vector {}, length = 0.0
  for spot in spots {
    center += roots[spot].position / F64(spots.size)
    course += ground.directions[spot]
    length += F64(coat.locks[spot].length) / F64(spots.size)
  }

  under = strands.root_under(center, spots[0])
  facing = roots[under].normal

  // The middle of roots that are far apart, as a hem's can be, is so deep that it would bury the
  // knot.
  depth = (roots[under].position - center).dot(facing)
  knot = center + facing * (if depth > knot_height { depth + knot_height } else { knot_height })
  points = hang(knot, (course.unit() + facing * 1.1).unit(), length, under)
  Plait { braid, points, facing, thickness: 3.0 + 0.7 * F64(spots.size).sqrt(), colors }
}

// A plait is stiff at first, and then sinks until it rests on the coat or the table.
fn hang(knot: Vector, direction: Vector, length: F64, start: Spot) -> List<Vector> {
  var points: List<Vector> = [knot], course = direction, under = start
  for index in 0..(length / pitch).to_int_clamped(4, 20) {
    course = (course - up * 0.16).unit()
    var next = points[index] + course * pitch
    under = strands.root_under(next, under)
    height = (next - roots[under].position).dot(roots[under].normal)
    next += roots[under].normal * max(13.0 - height, 0.0)
    next.y = max(next.y, 5.0)
    course = (next - points[index]).unit()
    points.push(next)
  }

  points
}

// The path of one of its locks, which arches over the skin to the knot.
pub fn Plait.strand_from(self, spot: Spot) -> Strand {
  root = roots[spot]
  points = List.filled_by(strands.steps + 1, index => {
    share = F64(index) / F64(strands.steps)
    root.position.toward(@points[0], share * 1.12) + root.normal * (10.0 * share * (1.0 - share))
  })

  Strand { points, facing: root.normal }
}

// Its bow and tassel are within this many millimeters of `tail`.
pub const tail_radius = 18.0

pub fn Plait.tail(self) -> Vector {
  last = @points.size - 1
  @points[last - 1].toward(@points[last], 2.0)
}

// All that it could be painted over.
pub fn Plait.area(self, camera: Camera) -> Area {
  margin = pitch + tail_radius + @thickness
  area.around_all(@points.map(point => camera.project(point)), margin * camera.scale)
}

pub fn Plait.paint(self, pen: Pen, camera: Camera) {
  path = @points.map(point => camera.project(point))
  last = path.size - 1
  size = @thickness * camera.scale
  end_course = path[last] - path[last - 1]
  @paint_tassel(pen, path[last], end_course, size)

  // Each crossing slants the other way from the last, and overlaps it.
  for index in reverse 0..last {
    course = path[index + 1] - path[index]
    side = if index % 2 == 0 { 1.0 } else { -1.0 }
    girth = size * (1.0 - 0.3 * F64(index) / F64(last))
    center = path[index] + course.across() * (0.42 * girth * side)
    angle = course.y.atan2(course.x) - 0.6 * side
    color = @colors[(index % 3) * @colors.size / 3]
    fill_oval(pen, center, girth * 1.42, girth * 0.8, color.lit(-0.45).css(), angle: angle)
    fill_oval(pen, center, girth * 1.3, girth * 0.68, color.lit(-0.03).css(), angle: angle)
    fill_oval(
      pen,
      center - at(0.0, 0.2 * girth),
      girth,
      girth * 0.16,
      color.lit(0.25).css(),
      angle: angle,
    )
  }

  paint_bow(pen, path[last], end_course.across(), 6.5 * camera.scale, color_of(@braid.ribbon))
}

fn Plait.paint_tassel(self, pen: Pen, from: Point, course: Point, size: F64) {
  for wisp in 0..7 {
    reach = course * (3.4 + 0.6 * jitter(wisp, 1)) + course.across() * (0.3 * size * F64(wisp - 3))
    pen.begin_path()
    shapes.trace_wisp(pen, [from, from + reach * 0.5, from + reach], 0.5 * size)
    pen.fill_style = @colors[wisp * @colors.size / 7].lit(0.2 * jitter(wisp, 2) - 0.1).css()
    pen.fill()
  }
}

fn paint_bow(pen: Pen, center: Point, across: Point, size: F64, color: Color) {
  for side in [-1.0, 1.0] {
    tip = center + across * (2.0 * size * side)
    flare = across.across() * (1.25 * size)
    pen.begin_path()
    shapes.trace_curve(pen, [center, tip + flare, tip - flare, center])
    pen.fill_style = color.css()
    pen.fill()
    shapes.stroke_curve(
      pen,
      [center, center, (center + tip) / 2.0],
      0.25 * size,
      color.lit(-0.3).css(),
    )
  }

  fill_disc(pen, center, 0.5 * size, color.lit(0.2).css())
}

// Locks that are held in the hand, before they're tied.
pub fn paint_gathering(pen: Pen, camera: Camera, tufts: [Tuft], hand: Point) {
  for tuft in tufts {
    root = camera.project(roots[tuft.spot].position)
    pull = hand - root
    reach = pull * min(F64(tuft.lock.length) * camera.scale / max(pull.length(), 1.0), 1.0)
    pen.begin_path()
    shapes.trace_wisp(pen, [root, root + reach * 0.3, root + reach * 0.7, root + reach], 5.0)
    pen.fill_style = tuft.color.lit(0.15 + 0.2 * jitter(tuft.spot, 1)).css()
    pen.fill()
  }
}
