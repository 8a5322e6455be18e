// Shapes that several drawings use.
import browser
import math { tau }
import ../rules/vector { Vector }
import ./camera { Camera, Point }

pub type Pen = CanvasRenderingContext2D

pub fn fill_disc(pen: Pen, center: Point, radius: F64, color: Str) {
  fill_oval(pen, center, radius, radius, color)
}

pub fn fill_oval(pen: Pen, center: Point, wide: F64, tall: F64, color: Str, angle: F64 = 0.0) {
  pen.begin_path()
  pen.ellipse(center.x, center.y, wide, tall, angle, 0, tau)
  pen.fill_style = color
  pen.fill()
}

pub fn stroke_curve(pen: Pen, points: [Point], width: F64, color: Str) {
  pen.begin_path()
  trace_curve(pen, points)
  pen.line_width = width
  pen.line_cap = :round
  pen.stroke_style = color
  pen.stroke()
}

// A smooth line from the first point to the last, which bends toward each of the others in turn.
pub fn trace_curve(pen: Pen, points: [Point]) {
  last = points.size - 1
  pen.move_to(points[0].x, points[0].y)
  for index in 1..last {
    end = if index == last - 1 { points[last] } else { (points[index] + points[index + 1]) / 2.0 }
    pen.quadratic_curve_to(points[index].x, points[index].y, end.x, end.y)
  }
}

// Outlines a shape like a blade of grass, which is pointed at both ends.
pub fn trace_wisp(pen: Pen, path: [Point], thickness: F64) {
  last = path.size - 1
  var outline: List<Point> = [path[0]]
  for index in 1..last {
    outline.push(path[index] + half_width(path, index, thickness))
  }

  outline.extend([path[last], path[last]])
  for index in reverse 1..last {
    outline.push(path[index] - half_width(path, index, thickness))
  }

  outline.push(path[0])
  trace_curve(pen, outline)
}

fn half_width(path: [Point], index: Int, thickness: F64) -> Point {
  share = F64(index) / F64(path.size - 1)
  (path[index + 1] - path[index - 1]).across() * (thickness * 2.6 * share.sqrt() * (1.0 - share))
}

// A flat sheet in space, with the directions in which a drawing's x and y run across it.
pub data Sheet { origin: Vector, x: Vector, y: Vector }

// Has `paint` draw on the sheet, in millimeters.
pub fn on_sheet(pen: Pen, camera: Camera, sheet: Sheet, paint: fn()) {
  origin = camera.project(sheet.origin)
  (x, y) = (camera.project_direction(sheet.x), camera.project_direction(sheet.y))
  pen.save()
  pen.transform(x.x, x.y, y.x, y.y, origin.x, origin.y)
  paint()
  pen.restore()
}

pub fn at(x: F64, y: F64) -> Point { Point { x, y } }
