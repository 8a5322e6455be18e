// The round, padded table that an animal is groomed on.
import browser
import math { tau }
import ../rules/vector { Vector, up }
import ./camera { Camera }
import ./shapes { Pen, Sheet, at, fill_disc, on_sheet }

const radius = 160.0
const thickness = 12

pub fn paint(pen: Pen, camera: Camera) {
  for depth in reverse 1..=thickness {
    on_sheet(pen, camera, floor(-F64(depth)), () => {
      fill_disc(pen, at(0.0, 0.0), radius, if depth > 4 { "#a9744a" } else { "#c79160" })
    })
  }

  on_sheet(pen, camera, floor(0.0), () => {
    fill_disc(pen, at(0.0, 0.0), radius, "#dcab79")
    fill_disc(pen, at(0.0, 0.0), radius - 9.0, "#5d9c94")

    // The stitches show the table turning.
    for stitch in 0..44 {
      angle = tau * F64(stitch) / 44.0
      place = at(angle.cos(), angle.sin()) * (radius - 18.0)
      shapes.fill_oval(pen, place, 1.0, 5.0, "#d8efe6", angle: angle)
    }
  })
}

// The soft shadow under an animal.
pub fn paint_shadow(pen: Pen, camera: Camera) {
  sheet = Sheet { origin: Vector {}, x: Vector { x: 138.0 }, y: Vector { z: 88.0 } }
  on_sheet(pen, camera, sheet, () => {
    shadow = pen.create_radial_gradient(0, 0, 0.45, 0, 0, 1)
    shadow.add_color_stop(0, "#14202a88")
    shadow.add_color_stop(1, "#14202a00")
    pen.fill_style = shadow
    pen.fill_rect(-1, -1, 2, 2)
  })
}

fn floor(height: F64) -> Sheet {
  Sheet { origin: up * height, x: Vector { x: 1.0 }, y: Vector { z: 1.0 } }
}
