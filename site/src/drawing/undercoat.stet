// What lies beneath the locks: the body's bulk, the skin that shows in a parting, and the fine down
// of the face.
import browser
import ../rules/body { Skin, roots }
import ../rules/flow { Relief }
import ../rules/genes { Genes }
import ../rules/vector { Vector }
import ./area { Area }
import ./camera { Camera }
import ./colors { Color, color_at, jitter }
import ./shapes { Pen }

const skin_pink = Color { r: 232.0, g: 156.0, b: 146.0 }
const ball_count = 24
const down_count = 700

data Ball { center: Vector, radius: F64, normal: Vector, color: Color }
data Down { skin: Skin, color: Color }

pub type Undercoat { bulk: List<Ball>, patches: List<Ball>, down: List<Down> }

pub fn Undercoat.new(genes: Genes, relief: [Relief]) -> Undercoat {
  Undercoat {
    bulk: List.filled_by(ball_count, index => bulk_at((F64(index) + 0.5) / F64(ball_count), genes)),
    patches: List.filled_by(roots.size, spot => patch_at(roots[spot], relief[spot], genes)),
    down: List.filled_by(down_count, index => down_at(index, genes)),
  }
}

// The ball on the body's axis that just touches the skin. A row of them fills in the belly.
fn bulk_at(along: F64, genes: Genes) -> Ball {
  flank = body.skin_at(along, 90.0)
  radius = flank.position.z / flank.normal.z
  center = flank.position - flank.normal * radius
  color = color_at(body.skin_at(along, body.widest_around), genes)
  Ball { center, radius: radius - 1.5, normal: -vector.up, color }
}

fn patch_at(root: Skin, relief: Relief, genes: Genes) -> Ball {
  color = color_at(root, genes)
    .lit(-0.3 * (root.fullness() - 0.1))
    .toward(skin_pink, 0.42 * relief.parting * (root.fullness() - 0.1))
  Ball { center: root.position - root.normal * 8.0, radius: 8.5, normal: root.normal, color }
}

fn down_at(index: Int, genes: Genes) -> Down {
  along = 0.33 * ((F64(index) + 0.5) / F64(down_count)).pow(0.6)
  skin = body.skin_at(along, (F64(index) * 137.508).floor_mod(360.0) - 180.0)
  Down { skin, color: color_at(skin, genes).lit(0.035 * jitter(index, 0)) }
}

pub fn Undercoat.paint(self, pen: Pen, camera: Camera, within: Area) {
  for ball in @bulk { ball.paint(pen, camera) }
  visible =
    @patches.filter(it => camera.nearness(it.normal) > -0.2 and it.area(camera).overlaps(within))
  for patch in visible.sorted_by(it => camera.nearness(it.normal)) { patch.paint(pen, camera) }

  // Each hair lies over the root of the one behind it.
  for _, hair in reverse @down {
    if camera.nearness(hair.skin.normal) > -0.15 { hair.paint(pen, camera, within) }
  }
}

// Whether a point, and the wisps around it, are well inside the body's outline.
pub fn Undercoat.covers(self, point: Vector, camera: Camera) -> Bool {
  @bulk.any(ball => (point - ball.center).flattened(camera.toward).length() < ball.radius - 7.0)
}

pub fn Undercoat.changes_since(self, before: Undercoat, camera: Camera) -> Area {
  var changed = area.nowhere
  for spot, patch in @patches {
    if patch != before.patches[spot] { changed = changed.joined(patch.area(camera)) }
  }

  changed
}

fn Ball.area(self, camera: Camera) -> Area {
  area.around(camera.project(@center), (@radius + 2.0) * camera.scale)
}

fn Ball.paint(self, pen: Pen, camera: Camera) {
  color = @color.lit(camera.shade_of(@normal)).css()
  shapes.fill_disc(pen, camera.project(@center), @radius * camera.scale, color)
}

fn Down.paint(self, pen: Pen, camera: Camera, within: Area) {
  if not area.around(camera.project(@skin.position), 11.0 * camera.scale).overlaps(within) {
    return
  }

  course = @skin.rumpward + @skin.normal * 0.12
  path = [-4.0, 0.0, 4.0, 9.0].map(reach => camera.project(@skin.position + course * reach))
  pen.begin_path()
  shapes.trace_wisp(pen, path, 2.9 * camera.scale)
  pen.fill_style = @color.lit(camera.shade_of(@skin.normal)).css()
  pen.fill()
}
