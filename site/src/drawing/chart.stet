// A map of a coat, laid out flat with the nose on the right, as the Top view shows it.
import browser
import math { tau }
import ../rules/body { Heading, lock_count, roots }
import ../rules/coat { Coat }
import ../rules/flow { Relief }
import ../rules/genes { Whorl }
import ./camera { Point }
import ./shapes { Pen, at, fill_disc, stroke_curve }

pub const size = Point { x: 320.0, y: 230.0 }

const paper = "#f3e7d0"
const ink = "#5b4630"

pub table Terrain | label: Str | color: Literal {
  ridge           | "Ridge"    | "#f0a04b"
  parting         | "Parting"  | "#a9d6e5"
  mat             | "Mat"      | "#9c6b98"
}

pub data Chart { whorls: List<Whorl>, headings: List<Heading>, terrain: List<Terrain?> }

// The coat as it is now.
pub fn of_coat(whorls: List<Whorl>, coat: Coat) -> Chart {
  relief = coat.relief()
  terrain =
    List.filled_by(lock_count, spot => terrain_of(relief[spot], coat.locks[spot].is_matted()))
  Chart { whorls, headings: coat.locks.map(lock => lock.heading), terrain }
}

// What the whorls make by themselves, with mats where they're bound to come.
pub fn of_whorls(whorls: List<Whorl>) -> Chart {
  headings = flow.natural_headings(whorls)
  terrain = flow.relief_of(headings).map(relief => terrain_of(relief, relief.friction >= 0.5))
  Chart { whorls, headings, terrain }
}

fn terrain_of(relief: Relief, is_matted: Bool) -> Terrain? {
  if is_matted { return :mat }
  if relief.is_ridge() { return :ridge }
  if relief.is_parting() { :parting } else { none }
}

pub fn place_of(along: F64, around: F64) -> Point {
  at(305.0 - 290.0 * along, size.y / 2.0 + 0.74 * around.to_radians() * body.radius_at(along))
}

pub fn center_of(whorl: Whorl) -> Point { place_of(F64(whorl.along) / 100.0, F64(whorl.around)) }

pub fn Chart.paint(self, pen: Pen) {
  paint_pelt(pen)
  for spot, root in roots {
    if @terrain[spot] is some(terrain) {
      fill_disc(pen, place_of(root.along, root.around), 6.5, terrain.color)
    }
  }

  pen.begin_path()
  for spot, root in roots {
    (center, angle) = (place_of(root.along, root.around), F64(@headings[spot]).to_radians())
    half = at(-angle.cos(), angle.sin()) * 4.2
    shapes.trace_wisp(pen, [center - half, center - half * 0.6, center, center + half], 0.9)
  }

  pen.fill_style = ink
  pen.fill()
  for whorl in @whorls { paint_whorl(pen, whorl) }
}

fn paint_pelt(pen: Pen) {
  edge = List.filled_by(41, step => place_of(F64(step) / 40.0, body.widest_around))
  outline = edge + edge.reversed().map(point => at(point.x, size.y - point.y))
  stroke_curve(pen, outline, 14.0, paper)
  pen.fill_style = paper
  pen.fill()
  fill_disc(pen, place_of(0.0, 0.0), 5.5, "#e8918d")
  for side in [-1.0, 1.0] { fill_disc(pen, place_of(0.185, 56.0 * side), 5.0, "#2a1c1a") }
}

// A badge whose arms bend as the whorl's hair does.
fn paint_whorl(pen: Pen, whorl: Whorl) {
  center = center_of(whorl)
  fill_disc(pen, center, 12.0, "#24736b")
  for arm in 0..5 {
    points = [0.15, 0.65, 1.0].map(share => {
      angle = tau * F64(arm) / 5.0 - 1.6 * whorl.spin.degrees.to_radians() * share
      center + at(angle.cos(), angle.sin()) * (9.0 * share)
    })

    stroke_curve(pen, points, 1.7, "#fff")
  }
}
