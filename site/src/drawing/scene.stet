// The salon's picture: an animal on its table, or on its way off it.
import browser
import ../rules/vector { ramp }
import ./camera { Camera, Pose }
import ./features { Expression }
import ./figure { Figure }
import ./shapes { Pen, at }
import ./turntable

// `exit` runs from 0 to 1 as the animal turns to the nearer side and trots out of the picture.
pub fn paint(pen: Pen, figure: Figure, pose: Pose, expression: Expression, exit: F64) {
  turntable.paint(pen, Camera(pose))
  if exit >= 1.0 { return }
  side = if pose.turn < 0 { -1.0 } else { 1.0 }
  turn = F64(pose.turn) + (90.0 * side - F64(pose.turn)) * ramp(exit, 0.0, 0.3)
  var camera = Camera(Pose { ..pose, turn: turn.round().to_int_clamped(-180, 180) })
  stride = exit * 44.0
  camera.center += at(side * 900.0 * ramp(exit, 0.2, 1.1), 0.0)
  turntable.paint_shadow(pen, camera)
  camera.center -= at(0.0, 7.0 * stride.sin().abs())
  figure.paint(pen, camera, expression: expression, stride: stride)
}
