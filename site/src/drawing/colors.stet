// The color of the hair at each place on an animal.
import random
import ../rules/body { Skin }
import ../rules/genes { Fur, Genes }

// Red, green and blue, each from 0 to 255.
pub data Color { r: F64, g: F64, b: F64 }
pub Color is vector

const shadow = Color { r: 34.0, g: 18.0, b: 28.0 }
const sunlight = Color { r: 255.0, g: 248.0, b: 232.0 }

table color_of(fur: Fur) -> Color {
  :ginger    => Color { r: 218.0, g: 116.0, b: 42.0 }
  :gold      => Color { r: 226.0, g: 168.0, b: 72.0 }
  :cream     => Color { r: 243.0, g: 221.0, b: 178.0 }
  :white     => Color { r: 250.0, g: 246.0, b: 238.0 }
  :silver    => Color { r: 164.0, g: 166.0, b: 172.0 }
  :lilac     => Color { r: 178.0, g: 152.0, b: 160.0 }
  :chocolate => Color { r: 112.0, g: 68.0, b: 44.0 }
  :black     => Color { r: 54.0, g: 48.0, b: 54.0 }
}

pub fn color_at(skin: Skin, genes: Genes) -> Color {
  color_of(if is_marked(skin, genes) { genes.second_fur } else { genes.fur })
}

fn is_marked(skin: Skin, genes: Genes) -> Bool {
  is_blaze = skin.along < 0.3 and skin.position.z.abs() < 19.0 - 42.0 * skin.along
  match genes.pattern {
    :solid => false
    :dutch => is_blaze or 0.35 < skin.along < 0.56
    :patched => patchiness(skin, genes.patch_seed) > 0.1
    :blazed => is_blaze or (skin.along > 0.34 and patchiness(skin, genes.patch_seed) > 0.55)
  }
}

// Three slow waves across the body, whose crests make a few large patches.
fn patchiness(skin: Skin, seed: u16) -> F64 {
  (place, phase) = (skin.position, F64(seed))
  (place.x * 0.04 + phase * 1.7).sin()
    + 0.7 * (place.z * 0.04 + place.x * 0.015 + phase * 2.9).sin()
    + 0.4 * (place.y * 0.05 + phase * 4.3).sin()
}

pub fn Color.toward(self, other: Color, share: F64) -> Color { self + (other - self) * share }

// In shadow below 0, and in the sun above it.
pub fn Color.lit(self, light: F64) -> Color {
  if light < 0.0 { @toward(shadow, min(-light, 1.0)) } else { @toward(sunlight, min(light, 1.0)) }
}

pub fn Color.css(self) -> Text {
  "#{(channel(@r) * 65536 + channel(@g) * 256 + channel(@b)).hex(6)}"
}

fn channel(value: F64) -> Int { value.to_int_clamped(0, 255) }

const jitters = make_jitters()

fn make_jitters() -> List<F64> {
  var rng = random.new(1)
  List.filled_by(1021, _ => (2.0 * rng.float() - 1.0).round_to(2))
}

// A number from -1 to 1 that looks random, and is the same each time that a picture is drawn.
pub fn jitter(index: Int, salt: Int) -> F64 { jitters[(index * 37 + salt * 211) % jitters.size] }
