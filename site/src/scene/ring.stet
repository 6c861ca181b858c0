// The ring, both as a grain among the others and enlarged to celebrate finding it.
import math { tau }
import shading {
  Quad, Rgb, Rgba, Vec2, Vec3, black, direction, exp, floor, mix, rgb, saturate, sin, smoothstep,
  sqrt, vec2, white,
}
import ./light

pub const radius: F32 = 0.072
const band_radius: F32 = 0.86
const band_half_width: F32 = 0.14
const stone_radius: F32 = 0.36
const gold = rgb(1, 0.54, 0.09)

// `offset` and `blur` are in the ring's radii, and the color is premultiplied.
pub fn color_at(offset: Vec2, angle: F32, stone_color: Rgb, blur: F32) -> Rgba {
  from_stone = offset - direction(angle) * 1.04
  shadow = within((offset + light.sun.xy() * 0.2).length() - band_radius, 0.18, 0.14) * 0.6
  band = hoop_at(offset, band_radius, band_half_width)
  setting = hoop_at(from_stone, stone_radius + 0.02, 0.08)
  stone = stone_at(from_stone / stone_radius, angle, stone_color)
  black.with_alpha(shadow)
    .mix(band.opaque(), within(offset.length() - band_radius, band_half_width, blur))
    .mix(setting.opaque(), within(from_stone.length(), stone_radius + 0.1, blur))
    .mix(stone.opaque(), within(from_stone.length(), stone_radius, blur))
}

fn within(distance: F32, limit: F32, blur: F32) -> F32 {
  smoothstep(limit + blur, limit - blur, distance.abs())
}

// A hoop of polished wire, which mirrors bands of sky and shade.
fn hoop_at(offset: Vec2, middle: F32, half_width: F32) -> Rgb {
  across = ((offset.length() - middle) / half_width).clamp(-0.99, 0.99)
  normal = Vec3.of(offset.normalize_or_zero() * across, sqrt(1 - across * across))
  facing = normal.dot(light.sun)
  mirrored = smoothstep(0.25, 1, facing + sin(facing * 13) * 0.2)
  (gold * gold * 0.16).mix(gold, mirrored) + rgb(1, 0.9, 0.7) * light.gleam(normal, 60)
}

// A flat table, and around it two rows of eight facets that catch the light in turn.
fn stone_at(offset: Vec2, angle: F32, color: Rgb) -> Rgb {
  eighth = floor((offset.y.atan2(offset.x + 0.00001) - angle) / tau * 8)
  facing = direction((eighth + 0.5) / 8 * tau + angle)
  (outward, sideways) = (offset.dot(facing), offset.cross(facing))
  row: F32 = if outward < 0.5 { 0 } else if outward + sideways.abs() * 1.6 < 0.84 { 1 } else { 2 }
  fire = 0.5 + 0.5 * sin(facing.dot(vec2(2.3, 3.1)) * (0.6 + row) + row * 2 + angle * 3)
  color * (0.12 + fire * 0.9) + white * (fire.powi(14) * row * 0.25)
}

// Once it's found, a picture of the ring swells from where it lies, turns in the light and shrinks
// back. A small halo is left to mark the place.
pub data Celebration { center: Vec2, swell: F32, age: F32 }

pub fn Celebration.new(ring_at: Vec2, age: F32) -> Celebration {
  swell = smoothstep(0.2, 1.4, age) * smoothstep(6.5, 5.3, age)
  Celebration { center: ring_at * (1 - swell), swell, age }
}

fn Celebration.size(self) -> F32 { mix(radius, 0.36, @swell) }

pub fn Celebration.quad(self) -> Quad { Quad.square(@center, @size() * 3.5) }

// The halo pulses by the world's `time`, since it may outlast the precision of `age`.
pub fn Celebration.color_at(self, at: Vec2, stone_color: Rgb, time: F32, pixel_size: F32) -> Rgba {
  offset = (at - @center) / @size()
  (distance, around) = (offset.length(), offset.y.atan2(offset.x + 0.00001))
  rays = saturate(sin(around * 17 + @age * 0.7) * sin(around * 26 - @age * 0.4))
  fade = smoothstep(3.5, 0.5, distance)
  halo = exp((distance - 1.9 - sin(time * 2.5) * 0.08).abs() * -16) * (1 - @swell) * 0.7
  glow = gold * (
    fade * fade * (fade.powi(6) * 0.25 + rays * rays * 0.8) * smoothstep(0.9, 1.2, distance)
        * @swell
      + halo
  )

  picture = color_at(offset, sin(@age * 0.9) * 0.5 - tau / 4, stone_color, pixel_size / @size())
    * saturate(@swell * 8)
  picture + glow.with_alpha(smoothstep(3.5, 1.5, distance) * @swell * 0.88) * (1 - picture.a)
}
