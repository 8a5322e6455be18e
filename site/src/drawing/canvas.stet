// Fits a picture to a canvas.
import browser
import ./area { Area }
import ./camera { Point }
import ./shapes { Pen, at }

// How a picture sits in the middle of a box, as large as fits.
pub data Fit { scale: F64, corner: Point }

pub const picture_size = Point { x: camera.width, y: camera.height }

pub fn Fit.new(box: Point, picture: Point = picture_size) -> Fit {
  scale = max(min(box.x / picture.x, box.y / picture.y), 0.001)
  Fit { scale, corner: (box - picture * scale) / 2.0 }
}

pub fn Fit.to_box(self, point: Point) -> Point { @corner + point * @scale }
pub fn Fit.to_picture(self, point: Point) -> Point { (point - @corner) / @scale }

// Gives a canvas as many pixels as the screen has for it, and returns whether that wiped it.
pub fn match_screen(canvas: HTMLCanvasElement) -> ignorable Bool {
  // Fine hair needs some pixels to spare, even in a thumbnail.
  sharpness = max(min(window.device_pixel_ratio, 2.0), 320.0 / F64(max(canvas.client_width, 1)))
  wide = (F64(canvas.client_width) * sharpness).round().to_int_clamped(1, 4096)
  tall = (F64(canvas.client_height) * sharpness).round().to_int_clamped(1, 4096)
  if canvas.width == wide and canvas.height == tall { return false }
  canvas.width = wide
  canvas.height = tall
  true
}

// Wipes an area, and has `paint` fill it in again, with a pen that works in the picture's units.
pub fn repaint(
  canvas: HTMLCanvasElement,
  paint: fn(Pen),
  within: Area = area.everywhere,
  size: Point = picture_size,
) {
  pen = canvas.get_context("2d") else return
  fit = Fit(at(F64(canvas.width), F64(canvas.height)), picture: size)

  // An edge that ran through a pixel would leave a seam, so this keeps to the whole pixels inside.
  (from, to) =
    (fit.to_box(at(within.left, within.top)), fit.to_box(at(within.right, within.bottom)))
  (left, top) = (from.x.ceil(), from.y.ceil())
  (width, height) = (to.x.floor() - left, to.y.floor() - top)
  if width <= 0.0 or height <= 0.0 { return }

  pen.save()
  pen.begin_path()
  pen.rect(left, top, width, height)
  pen.clip()
  pen.clear_rect(left, top, width, height)
  pen.transform(fit.scale, 0, 0, fit.scale, fit.corner.x, fit.corner.y)
  paint(pen)
  pen.restore()
}

expect Fit(at(450.0, 520.0)).to_box(at(900.0, 0.0)) == at(450.0, 100.0)
expect Fit(at(450.0, 520.0)).to_picture(at(450.0, 100.0)) == at(900.0, 0.0)
