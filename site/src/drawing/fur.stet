// Paints a lock of hair.
import browser
import ../rules/body { Spot }
import ../rules/lock { Lock }
import ./area { Area }
import ./camera { Camera, Point }
import ./colors { Color, jitter }
import ./shapes { Pen, at }
import ./strands { Strand }

const felt = Color { r: 128.0, g: 112.0, b: 92.0 }

pub data Tuft { spot: Spot, lock: Lock, strand: Strand, color: Color, parting: F64 }

// A lock is three coats of wisps, from broad and dark underneath to fine and bright on top.
data Layer { wisps: Int, thickness: F64, light: F64 }

const layers: List<Layer> = [
  Layer { wisps: 2, thickness: 2.9, light: -0.15 },
  Layer { wisps: 3, thickness: 1.4, light: 0.0 },
  Layer { wisps: 2, thickness: 0.45, light: 0.2 },
]

const hurried_layers: List<Layer> = [
  Layer { wisps: 1, thickness: 4.6, light: -0.12 },
  Layer { wisps: 2, thickness: 1.9, light: 0.03 },
]

// All that its wisps could stray into.
pub fn Tuft.area(self, camera: Camera) -> Area {
  margin = if @lock.is_matted() { 14.0 } else { 11.0 }
  area.around_all(@strand.points.map(point => camera.project(point)), margin * camera.scale)
}

pub fn Tuft.paint(self, pen: Pen, camera: Camera, is_hurried: Bool) {
  path = @strand.points.map(point => camera.project(point))
  dulled = if @lock.is_matted() { @color.toward(felt, 0.3) } else { @color }
  light = camera.shade_of(@strand.facing) + 0.04 * jitter(@spot, 1)

  // Short hair is finer, and casts less of a shadow.
  bulk = 0.2 + 0.8 * min(F64(@lock.length) / 30.0, 1.0)
  for depth, layer in (if is_hurried { hurried_layers } else { layers }) {
    pen.begin_path()
    for wisp in 0..layer.wisps {
      own_path = @strayed(path, @spot * 16 + depth * 4 + wisp, camera.scale)
      shapes.trace_wisp(pen, own_path, layer.thickness * bulk * camera.scale)
    }

    pen.fill_style = dulled.lit(light + layer.light * bulk).css()
    pen.fill()
  }

  if @lock.is_matted() {
    @paint_knot(pen, path[strands.steps / 2], dulled.lit(light), camera.scale)
  }
}

// One wisp's own path. It starts beside the lock's root, ends near its tip, and kinks if it's
// tangled.
fn Tuft.strayed(self, path: [Point], seed: Int, scale: F64) -> List<Point> {
  at_root = scatter(seed, 1) * ((4.6 - 1.6 * @parting) * scale)
  fanning = scatter(seed, 2) * ((0.6 + 0.045 * F64(@lock.length)) * scale)
  at_tip = at_root * max(0.35, 1.0 - F64(@lock.length) / 40.0) + fanning
  kink = F64(@lock.tangle) * 0.05 * scale
  List.filled_by(path.size, index => {
    share = F64(index) / F64(path.size - 1)
    path[index] + at_root * (1.0 - share) + (at_tip + scatter(seed, 3 + index) * kink) * share
  })
}

fn scatter(seed: Int, salt: Int) -> Point { at(jitter(seed, 2 * salt), jitter(seed, 2 * salt + 1)) }

// A mat is a scribble of loops, dark and then light.
fn Tuft.paint_knot(self, pen: Pen, center: Point, color: Color, scale: F64) {
  for pass, light in [-0.45, 0.25] {
    scribble = List.filled_by(12, index => {
      angle = F64(index) * 2.1 + jitter(@spot, 40 + index + pass)
      radius = 7.0 + 4.0 * jitter(@spot, 60 + index * 2 + pass)
      center + at(angle.cos(), angle.sin()) * (radius * scale)
    })

    shapes.stroke_curve(pen, scribble, 0.55 * scale, color.lit(light).css())
  }
}
