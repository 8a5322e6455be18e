// What the body hides, judged from its skin, and not from how it's painted.
import ../rules/body
import ../rules/vector { Vector }
import ./camera { Camera }

const skins = List.filled_by(60 * 60, index => {
  body.skin_at((F64(index / 60) + 0.5) / 60.0, 6.0 * F64(index % 60)).position
})

const ring = List.filled_by(8, index => {
  angle = F64(45 * index).to_radians()
  Vector { x: angle.cos(), y: angle.sin() } * 8.0
})

// The skin as a camera sees it, from left to right.
pub type Depths { camera: Camera, skin: List<Vector> }

pub fn Depths.new(camera: Camera) -> Depths {
  Depths { camera, skin: skins.map(it => as_seen(it, camera)).sorted_by(it => it.x) }
}

// Here x is to the right, y is up and z is toward us.
fn as_seen(position: Vector, camera: Camera) -> Vector {
  Vector { x: position.dot(camera.right), y: position.dot(camera.up), z: camera.nearness(position) }
}

// Where there's skin near a point in the picture, and at least this far in front of it.
fn Depths.skin_before(self, position: Vector, gap: F64) -> List<Vector> {
  point = as_seen(position, @camera)
  from = @skin.partition_point(it => it.x < point.x - 12.0)
  to = @skin.partition_point(it => it.x < point.x + 12.0)
  @skin[from..to]
    .filter(it => it.z >= point.z + gap and (it.y - point.y).abs() < 12.0)
    .map(it => Vector { x: it.x - point.x, y: it.y - point.y })
}

// Whether there's skin well in front of this point, and all round it, so that it's at least 3 mm
// inside the outline.
pub fn Depths.is_buried(self, position: Vector) -> Bool {
  offsets = @skin_before(position, 15.0)
  ring.all(beside => offsets.any(it => it.distance_to(beside) < 4.0))
}

// Whether there's no skin in front of this point at all. Near the outline, a point may be neither.
pub fn Depths.is_clear(self, position: Vector) -> Bool {
  @skin_before(position, 0.0).all(it => it.length() > 5.0)
}
