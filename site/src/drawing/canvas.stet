import browser
import ./camera
import ./shapes { Pen }

// Wipes a canvas, gives it as many pixels as the screen has for it, and returns a pen for which
// it's `width` wide and `height` tall.
pub fn fresh_pen(
  canvas: HTMLCanvasElement,
  width: F64 = camera.width,
  height: F64 = camera.height,
) -> Pen? {
  // Fine hair needs some pixels to spare, even in a thumbnail.
  pixels = max(F64(canvas.client_width) * min(window.device_pixel_ratio, 2.0), 320.0)
  pen_of_size(canvas, pixels / width, width, height)
}

pub fn pen_of_size(canvas: HTMLCanvasElement, scale: F64, width: F64, height: F64) -> Pen? {
  wide = (width * scale).round().to_int_clamped(1, 4096)
  tall = (height * scale).round().to_int_clamped(1, 4096)
  if canvas.width != wide or canvas.height != tall {
    canvas.width = wide
    canvas.height = tall
  }

  pen = try canvas.get_context("2d")
  pen.set_transform(F64(wide) / width, 0, 0, F64(tall) / height, 0, 0)
  pen.clear_rect(0, 0, width, height)
  pen
}
