// The salon's picture: an animal on its table, or on its way off it.
import browser
import ../rules/vector { ramp }
import ./area { Area }
import ./camera { Camera, Pose }
import ./features { Expression }
import ./figure { Figure, Manner }
import ./shapes { Pen, at }
import ./turntable

pub data Scene {
  figure: Frozen<Figure>,
  pose: Pose,
  expression: Expression,

  // This runs from 0 to 1 as the animal turns to the nearer side and trots out of the picture.
  exit: F64,
  is_turning: Bool,
}

// The part of the picture that differs from an earlier scene's.
pub fn Scene.changes_since(self, before: Scene) -> Area {
  is_still = @pose == before.pose and @is_turning == before.is_turning
  if not is_still or @exit > 0.0 or before.exit > 0.0 { return area.everywhere }
  camera = Camera(@pose)
  eyes = if @expression == before.expression { area.nowhere } else { features.eye_area(camera) }
  @figure.changes_since(before.figure, camera).joined(eyes)
}

pub fn Scene.paint(self, pen: Pen, within: Area) {
  turntable.paint(pen, Camera(@pose))
  if @exit >= 1.0 { return }
  side = if @pose.turn < 0 { -1.0 } else { 1.0 }
  turn = F64(@pose.turn) + (90.0 * side - F64(@pose.turn)) * ramp(@exit, 0.0, 0.3)
  var camera = Camera(Pose { ..@pose, turn: turn.round().to_int_clamped(-180, 180) })
  stride = @exit * 44.0
  camera.center += at(side * 1100.0 * ramp(@exit, 0.2, 1.2), 0.0)
  turntable.paint_shadow(pen, camera)
  camera.center -= at(0.0, 7.0 * stride.sin().abs())
  is_hurried = @is_turning or @exit > 0.0
  @figure.paint(pen, camera, manner: Manner { expression: @expression, stride, is_hurried, within })
}
