// The studio's painted cloths.
import browser
import math { tau }
import ./camera { height, width }
import ./colors { jitter }
import ./shapes { Pen, at, fill_disc, fill_oval, stroke_curve }

pub table Backdrop | label: Str      | swatch: Literal {
  curtain          | "Opera curtain" | "#8c1f35"
  meadow           | "Meadow"        | "#8fc873"
  sunburst         | "Sunburst"      | "#f6c453"
  lasers           | "School lasers" | "#3a2f86"
}

const horizon = 400.0

pub fn Backdrop.paint(self, pen: Pen) {
  match self {
    :curtain => paint_curtain(pen)
    :meadow => paint_meadow(pen)
    :sunburst => paint_sunburst(pen)
    :lasers => paint_lasers(pen)
  }

  spotlight = pen.create_radial_gradient(width / 2.0, 300, 60, width / 2.0, 300, 580)
  spotlight.add_color_stop(0, "#fff6e044")
  spotlight.add_color_stop(0.55, "#fff6e000")
  spotlight.add_color_stop(1, "#1a0a1444")
  pen.fill_style = spotlight
  pen.fill_rect(0, 0, width, height)
}

fn paint_curtain(pen: Pen) {
  folds = pen.create_linear_gradient(0, 0, width, 0)
  for fold in 0..=22 {
    place = ((F64(fold) + 0.35 * jitter(fold, 0)) / 22.0).clamp(0.0, 1.0)
    folds.add_color_stop(place, if fold % 2 == 0 { "#661226" } else { "#a52a40" })
  }

  pen.fill_style = folds
  pen.fill_rect(0, 0, width, horizon)
  fill_band(pen, horizon, height, "#6d4430", "#c08d5c")
}

fn paint_meadow(pen: Pen) {
  fill_band(pen, 0.0, horizon, "#8cc8ea", "#eef7ea")
  for cloud in [at(130.0, 110.0), at(740.0, 80.0)] {
    for puff in [at(-48.0, 10.0), at(0.0, -6.0), at(50.0, 12.0)] {
      fill_oval(pen, cloud + puff, 50.0, 26.0, "#fff")
    }
  }

  fill_oval(pen, at(720.0, 430.0), 430.0, 150.0, "#a9d394")
  fill_oval(pen, at(130.0, 440.0), 430.0, 130.0, "#93c87f")
  fill_band(pen, horizon - 20.0, height, "#93c87f", "#62a555")
  for daisy in 0..34 {
    center = at(450.0 + 450.0 * jitter(daisy, 1), 520.0 + 115.0 * jitter(daisy, 2))
    size = (center.y - 300.0) / 60.0
    for petal in 0..5 {
      angle = tau * F64(petal) / 5.0
      fill_disc(pen, center + at(1.4 * angle.cos(), angle.sin()) * size, 0.8 * size, "#fffdf4")
    }

    fill_disc(pen, center, 0.75 * size, "#f3c22d")
  }
}

fn paint_sunburst(pen: Pen) {
  fill_band(pen, 0.0, height, "#fbdf8d", "#fbdf8d")
  pen.begin_path()
  for ray in 0..14 {
    angle = tau * F64(ray) / 14.0
    pen.move_to(width / 2.0, 330)
    pen.arc(width / 2.0, 330, 700, angle, angle + tau / 28.0)
  }

  pen.fill_style = "#f6bd4e"
  pen.fill()
  fill_band(pen, horizon, height, "#3f8f8a", "#6bb8ab")
}

fn paint_lasers(pen: Pen) {
  fill_band(pen, 0.0, horizon, "#1c1850", "#4b3a9c")
  for beam in 0..12 {
    color = if beam % 2 == 0 { "#ff5fc8" } else { "#5fe3ff" }
    (from, to) =
      (at(0.0, 190.0 + 320.0 * jitter(beam, 3)), at(width, 190.0 + 320.0 * jitter(beam, 4)))
    stroke_curve(pen, [from, from, to], 11.0, "{color}30")
    stroke_curve(pen, [from, from, to], 2.5, color)
  }

  fill_band(pen, horizon, height, "#2c2468", "#6c62b4")
}

fn fill_band(pen: Pen, top: F64, bottom: F64, top_color: Str, bottom_color: Str) {
  gradient = pen.create_linear_gradient(0, top, 0, bottom)
  gradient.add_color_stop(0, top_color)
  gradient.add_color_stop(1, bottom_color)
  pen.fill_style = gradient
  pen.fill_rect(0, top, width, bottom - top)
}
