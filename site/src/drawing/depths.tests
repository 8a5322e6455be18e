// What the body hides, judged from its skin, and not from how it's painted.
import ../rules/body
import ../rules/vector { Vector }
import ./camera { Camera }

const skins = List.filled_by(60 * 60, index => {
  body.skin_at((F64(index / 60) + 0.5) / 60.0, 6.0 * F64(index % 60))
})

// Whether there's skin well in front of this point, and all round it, so that it's at least 3 mm
// inside the outline.
pub fn is_buried(position: Vector, camera: Camera) -> Bool {
  in_front = skins.filter_map(skin => {
    offset = skin.position - position
    if camera.nearness(offset) <= 15.0 { return none }
    aside = offset.flattened(camera.toward)
    if aside.length() < 12.0 { aside } else { none }
  })

  [0.0, 45.0, 90.0, 135.0, 180.0, 225.0, 270.0, 315.0].all(degrees => {
    beside =
      (camera.right * degrees.to_radians().cos() + camera.up * degrees.to_radians().sin()) * 8.0
    in_front.any(aside => aside.distance_to(beside) < 4.0)
  })
}

// Whether there's no skin in front of this point at all. Near the outline, a point may be neither.
pub fn is_clear(position: Vector, camera: Camera) -> Bool {
  skins.all(skin => {
    offset = skin.position - position
    camera.nearness(offset) < 0.0 or offset.flattened(camera.toward).length() > 5.0
  })
}
