// What the body hides, judged from its skin, and not from how it's painted.
import ../rules/body
import ../rules/vector { Vector }
import ./camera { Camera }

const skins = List.filled_by(60 * 60, index => {
  body.skin_at((F64(index / 60) + 0.5) / 60.0, 6.0 * F64(index % 60))
})

// Whether there's skin that faces us, right in front of this point and well clear of it.
pub fn is_buried(position: Vector, camera: Camera) -> Bool {
  skins.any(skin => {
    offset = skin.position - position
    camera.nearness(offset) > 15.0
      and camera.nearness(skin.normal) > 0.45
      and offset.flattened(camera.toward).length() < 4.0
  })
}

// Whether there's no skin in front of this point at all. Near the outline, a point may be neither.
pub fn is_clear(position: Vector, camera: Camera) -> Bool {
  skins.all(skin => {
    offset = skin.position - position
    camera.nearness(offset) < 0.0 or offset.flattened(camera.toward).length() > 5.0
  })
}
