// Eyes, ears, nose and feet. `side` is 1 for the animal's right, and -1 for its left.
import browser
import ../rules/body { Skin }
import ../rules/vector { Vector, up }
import ./area { Area }
import ./camera { Camera }
import ./colors { Color }
import ./shapes { Pen, Sheet, at, fill_disc, fill_oval, on_sheet, stroke_curve }

const pink = Color { r: 236.0, g: 160.0, b: 156.0 }
const ink = "#1d1216"

pub type Expression = content | blinking | cross

pub fn eye_skin(side: F64) -> Skin { body.skin_at(0.185, 56.0 * side) }
pub fn ear_skin(side: F64) -> Skin { body.skin_at(0.3, 44.0 * side) }
pub const nose = Vector { x: 118.0, y: 50.0 }

pub fn eye_area(camera: Camera) -> Area {
  area.around_all(
    [-1.0, 1.0].map(side => camera.project(eye_skin(side).position)),
    16.0 * camera.scale,
  )
}

pub fn paint_eye(pen: Pen, camera: Camera, side: F64, fur: Color, expression: Expression) {
  skin = eye_skin(side)

  // An eye bulges, so it looks rounder from the side than a flat one would.
  normal = (skin.normal + camera.toward * 0.55).unit()
  forward = up.cross(normal).unit() * side
  sheet = Sheet { origin: skin.position, x: forward, y: forward.cross(normal) * side }
  lid = fur.lit(camera.shade_of(skin.normal))
  on_sheet(pen, camera, sheet, () => {
    fill_oval(pen, at(0.0, 0.0), 9.6, 9.3, lid.lit(0.2).css())
    if expression == :blinking {
      stroke_curve(pen, [at(-7.5, 0.0), at(0.0, 6.0), at(7.5, 0.5)], 1.7, ink)
      return
    }

    fill_oval(pen, at(0.0, 0.0), 8.2, 8.0, ink)
    fill_oval(pen, at(0.0, 4.2), 4.6, 2.2, "#4a2c26")
    fill_disc(pen, at(-2.4 * side, -2.6), 2.4, "#fff")
    fill_disc(pen, at(3.0 * side, 2.2), 1.0, "#fffb")
    if expression == :cross {
      fill_oval(pen, at(1.6, -5.8), 9.6, 4.6, lid.css(), angle: 0.35)
      stroke_curve(pen, [at(-8.0, -4.2), at(0.0, -0.4), at(8.2, 1.2)], 1.3, ink)
    }
  })
}

// An ear is a petal with a dent in its rim, which flops outward.
pub fn paint_ear(pen: Pen, camera: Camera, side: F64, fur: Color) {
  skin = ear_skin(side)
  outward = Vector { x: -0.72, y: -0.2, z: 0.82 * side }
  forward = Vector { x: 0.5, y: -0.85, z: 0.36 * side }
  sheet = Sheet { origin: skin.position + skin.normal * 7.0, x: outward, y: forward }
  rim = fur.toward(pink, 0.3).lit(-0.22)
  on_sheet(pen, camera, sheet, () => {
    fill_petal(pen, 1.0, rim.css())
    pen.translate(3.5, 1.5)
    fill_petal(pen, 0.72, fur.toward(pink, 0.75).lit(-0.08).css())
    stroke_curve(pen, [at(1.0, 0.0), at(8.0, -2.0), at(15.0, 1.5)], 1.4, rim.css())
  })
}

fn fill_petal(pen: Pen, size: F64, color: Str) {
  outline = [
    at(-3.0, 0.0), at(-1.0, -12.0), at(18.0, -19.0), at(33.0, -8.0), at(27.0, 2.0), at(32.0, 12.0),
    at(17.0, 19.0), at(-1.0, 10.0), at(-3.0, 0.0),
  ]

  pen.begin_path()
  shapes.trace_curve(pen, outline.map(point => point * size))
  pen.fill_style = color
  pen.fill()
}

// Each half of the muzzle is drawn on its own sheet, so that it wraps round the tip.
pub fn paint_muzzle(pen: Pen, camera: Camera, side: F64) {
  sheet = Sheet { origin: nose, x: Vector { x: -0.36, z: side }, y: Vector { x: -0.12, y: -1.0 } }
  if camera.nearness(Vector { x: 1.0, z: 0.6 * side }) < 0.0 { return }
  on_sheet(pen, camera, sheet, () => {
    pen.begin_path()
    shapes.trace_curve(pen, [at(-0.3, -7.0), at(12.0, -8.5), at(6.0, 0.0), at(-0.3, 3.5)])
    pen.fill_style = pink.css()
    pen.fill()
    stroke_curve(pen, [at(7.0, -3.8), at(3.0, -2.8), at(0.0, 2.5)], 1.3, "#8a4446")
    stroke_curve(pen, [at(0.0, 2.5), at(0.0, 8.0), at(4.0, 12.0), at(9.0, 9.0)], 1.0, "#8a4446")
  })
}

pub fn paint_whiskers(pen: Pen, camera: Camera, side: F64) {
  cheek = body.skin_at(0.075, 88.0 * side).position
  for spread in [-1.0, -0.3, 0.4, 1.1] {
    reach = Vector { x: -2.0 - 7.0 * spread.abs(), y: 11.0 * spread, z: 27.0 * side }
    points = [cheek + up * (2.0 * spread), cheek + reach, cheek + reach * 1.9 - up * 9.0]
    path = points.map(point => camera.project(point))
    stroke_curve(pen, path, 0.7 * camera.scale, "#0002")
    stroke_curve(pen, path, 0.35 * camera.scale, "#fffd")
  }
}

pub fn paint_feet(pen: Pen, camera: Camera, stride: F64) {
  for side in [-1.0, 1.0] {
    swing = 11.0 * side * stride.sin()
    paint_foot(pen, camera, Vector { x: 58.0 + swing, y: 7.0, z: 25.0 * side })
    paint_foot(pen, camera, Vector { x: -36.0 - swing, y: 5.0, z: 43.0 * side })
  }
}

fn paint_foot(pen: Pen, camera: Camera, heel: Vector) {
  hip = Vector { x: heel.x - 8.0, y: 28.0, z: heel.z * 0.8 }
  leg = [hip, heel - Vector { x: 4.0 }, heel + Vector { x: 5.0 }]
  stroke_curve(pen, leg.map(it => camera.project(it)), 11.0 * camera.scale, pink.lit(-0.2).css())
  for spread in [-1.0, 0.0, 1.0] {
    toe = [0.0, 0.5, 1.0].map(share => heel + Vector { x: 15.0, y: -2.0, z: 6.0 * spread } * share)
    path = toe.map(it => camera.project(it))
    stroke_curve(pen, path, 4.6 * camera.scale, pink.lit(-0.25).css())
    stroke_curve(pen, path, 3.4 * camera.scale, pink.lit(-0.03).css())
  }
}
