// Snipped hair, which flutters down from the scissors.
import browser
import ./camera { Point }
import ./colors { Color, jitter }
import ./shapes { Pen, at }

const lifetime = 0.9

pub data Clipping { from: Point, length: F64, color: Color, seed: Int, seconds: F64 = 0.0 }

pub fn Clipping.has_landed(self) -> Bool { @seconds >= lifetime }

pub fn Clipping.paint(self, pen: Pen) {
  drift = at(70.0 * jitter(@seed, 1), -40.0 + 330.0 * @seconds) * @seconds
  angle = 3.0 * jitter(@seed, 2) + 5.0 * jitter(@seed, 3) * @seconds
  half = at(angle.cos(), angle.sin()) * (@length / 2.0)
  center = @from + drift
  curl = half.across() * (@length / 5.0)
  pen.global_alpha = 1.0 - (@seconds / lifetime).powi(3)
  pen.begin_path()
  shapes.trace_wisp(pen, [center - half, center + curl, center + half], 4.0)
  pen.fill_style = @color.css()
  pen.fill()
}
