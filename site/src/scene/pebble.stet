// A stone of any size, from a cobble on the river's bed to a flake of gold.
import shading {
  Quad, Rgb, Rgba, Vec2, Vec3, direction, fract, mix, noise, saturate, sin, smoothstep, sqrt, vec2,
  white,
}
import ./light

// The quad is wider than the stone, to leave room for its shadow.
const margin: F32 = 1.65

// `seed`, from 0.0 to 1.0, picks the outline. `gloss` is 0.0 for a matte stone, and `metal` is 1.0
// for gold.
pub data Pebble {
  at: Vec2,
  radius: F32,
  angle: F32,
  seed: F32,
  color: Rgb,
  gloss: F32 = 0.0,
  metal: F32 = 0.0,
}

pub fn Pebble.quad(self) -> Quad { Quad.square(@at, @radius * margin) }

// The place of a point on that quad.
pub fn Pebble.place_of(self, uv: Vec2) -> Vec2 { @at + (uv * 2 - 1) * (@radius * margin) }

// The color is premultiplied. `pixel_size` is in the same units as the radius.
pub fn Pebble.color_at(self, uv: Vec2, pixel_size: F32) -> Rgba {
  offset = (uv * 2 - 1) * margin
  outward = @outward(offset)
  blur = pixel_size / @radius * 0.7
  coverage = smoothstep(1 + blur, 1 - blur, outward)
  shadow = smoothstep(1.35, 0.7, (offset + light.sun.xy() * 0.45).length()) * 0.55

  normal = @normal_at(offset)
  shine = white.mix(@color + 0.25, @metal) * (light.gleam(normal, mix(36, 16, @metal)) * @gloss)

  // Metal reflects itself where it turns from the sun, which deepens its color.
  deepened =
    @color.mix(@color * @color * 0.5, @metal * smoothstep(0.95, 0.35, normal.dot(light.sun)))
  lit = deepened * (light.falling_on(normal) + @metal * 0.1) + shine
  (lit * coverage).with_alpha(mix(shadow, 1, coverage))
}

// A stone is worn round, but gold is beaten into dented flakes.
fn Pebble.normal_at(self, offset: Vec2) -> Vec3 {
  steepness = saturate(@outward(offset)).pow(2 + @metal * 2)
  dents = vec2(sin(offset.y * 4.5 + @angle), sin(offset.x * 4 + offset.y * 2 + @seed * 30))
  slope = offset.normalize_or_zero() * steepness + dents * (0.05 + @metal * 0.22)
  Vec3.of(slope, 1 - steepness * 0.5).normalize_or_zero()
}

// This is 0.0 in the middle of the stone, and 1.0 all around its outline.
fn Pebble.outward(self, offset: Vec2) -> F32 {
  around = offset.y.atan2(offset.x + 0.00001) - @angle
  lumps = sin(around * 2) * (0.05 + @seed * 0.13)
    + sin(around * 3 + @seed * 40) * 0.07
    + sin(around * 5 + @seed * 90) * 0.03
  offset.length() * (1 + lumps)
}

// The same stone with speckles and, on a few, a vein of quartz. Only large stones need them.
pub fn Pebble.weathered_at(self, uv: Vec2) -> Pebble {
  on_stone = (uv - 0.5).rotate(direction(@angle))
  spot = on_stone * @radius + @seed * 9
  blotches = noise(spot * vec2(40, 90)) * 0.35 + noise(spot * 260) * 0.2 + noise(spot * 700) * 0.2
  from_vein = (on_stone.x + noise(spot * 30) * 0.08 - 0.1).abs()
  vein = if fract(@seed * 17) < 0.16 { smoothstep(0.018, 0.006, from_vein) } else { 0 }
  Pebble { ..self, color: (@color * (0.62 + blotches)).mix(white * 0.6, vein * 0.7) }
}
