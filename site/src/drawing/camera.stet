// Where the animal is seen from, and where each point of it lands in the picture.
import json { Json }
import ../rules/vector { Vector }

// Every picture of an animal is drawn at this size, and then scaled to fit its canvas.
pub const width = 900.0
pub const height = 640.0

const middle = Vector { y: 62.0 }

// At 0 the animal faces us, and at 90 we see its right flank.
pub type Turn = Int where -180 <= it <= 180

// At 90 we look straight down on its back.
pub type Tilt = Int where 5 <= it <= 90

pub data Pose { turn: Turn = 48, tilt: Tilt = 20 }
pub Pose is Json

// The near side follows the pointer, and a drag across the whole picture is one full turn.
pub fn Pose.dragged(self, by: Point) -> Pose {
  degrees = by * (360.0 / width)
  Pose {
    turn: (@turn - degrees.x.round().to_int_clamped(-9000, 9000) + 180).floor_mod(360) - 180,
    tilt: (F64(@tilt) + degrees.y).round().to_int_clamped(5, 90),
  }
}

pub data Point { x: F64 = 0.0, y: F64 = 0.0 }
pub Point is vector

pub fn Point.length(self) -> F64 { (@x * @x + @y * @y).sqrt() }

// A quarter turn from this direction, and one pixel long.
pub fn Point.across(self) -> Point { Point { x: -@y, y: @x } / max(@length(), 0.001) }

pub data Camera { right: Vector, up: Vector, toward: Vector, center: Point, scale: F64 }

pub fn Camera.new(pose: Pose, zoom: F64 = 1.0) -> Camera {
  (turn, tilt) = (F64(pose.turn).to_radians(), F64(pose.tilt).to_radians())
  toward = Vector { x: turn.cos() * tilt.cos(), y: tilt.sin(), z: turn.sin() * tilt.cos() }
  right = Vector { x: turn.sin(), z: -turn.cos() }

  // From above, the whole length of the animal may have to fit in the picture's height.
  scale = zoom * (2.4 - 0.5 * tilt.sin() * tilt.sin())
  center = Point { x: width / 2.0, y: height * (0.5 + 0.02 * tilt.cos()) }
  Camera { right, up: toward.cross(right), toward, center, scale }
}

pub fn Camera.project(self, position: Vector) -> Point {
  @center + @project_direction(position - middle)
}

pub fn Camera.project_direction(self, direction: Vector) -> Point {
  Point { x: direction.dot(@right), y: -direction.dot(@up) } * @scale
}

// Larger for what's nearer. Of a normal, it says how squarely that surface faces us.
pub fn Camera.nearness(self, position: Vector) -> F64 { position.dot(@toward) }

// A normal's nearness is 1 where the skin faces us squarely, 0 at the outline, and below 0 round
// the far side. Hair stands off the skin, so it's still seen a little way round, where its root
// isn't.
const least_facing_of_root = 0.05
const least_facing_in_front = -0.12
const least_facing_of_near_hair = -0.15

// Whether a root with this normal is clear of the outline, so that a tool can work at it.
pub fn Camera.faces_root(self, normal: Vector) -> Bool { @nearness(normal) > least_facing_of_root }

// Whether what grows from this skin is painted before the body, and so is covered by it.
pub fn Camera.has_behind(self, normal: Vector) -> Bool { @nearness(normal) < least_facing_in_front }

// Whether a tool counts this skin's hair as the near side's. That takes in all the hair that's
// painted in front of the body, and a little more.
pub fn Camera.has_on_near_side(self, normal: Vector) -> Bool {
  @nearness(normal) > least_facing_of_near_hair
}

// How much a lamp over our left shoulder lightens a surface, or below 0, leaves it in shadow.
pub fn Camera.shade_of(self, normal: Vector) -> F64 {
  lamp = (@toward * 0.55 + vector.up * 0.75 - @right * 0.35).unit()
  0.3 * normal.dot(lamp) - 0.21
}

test "from the animal's right, its nose points right and its back is up" {
  camera = Camera(Pose { turn: 90, tilt: 5 })
  expect camera.project(Vector { x: 100.0, y: 62.0 }).x.is_near(450.0 + 100.0 * camera.scale, 0.001)
  expect camera.project(Vector { y: 120.0 }).y < 200.0
  expect camera.nearness(Vector { z: 1.0 }) > 0.99
}
