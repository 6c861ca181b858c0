// The pan itself, which is speckled blue enamel with a rolled copper rim.
import gpu
import graphics { RenderPass }
import shading { Quad, Rgb, Rgba, Vec2, black, direction, noise, rgb, sin, smoothstep, white }
import ../dish
import ../layout { rim_radius }
import ./light
import ./pose { Pose }

const rim_half_width: F32 = 0.03
const rim_middle = rim_radius - rim_half_width

const blue = rgb(0.014, 0.085, 0.2)
const copper = rgb(0.42, 0.15, 0.055)
const iron = rgb(0.03, 0.025, 0.03)

pub fn quad(pose: Pose) -> Quad { Quad.square(pose.center, rim_radius + 0.02) }

pub fn draw(edit pass: RenderPass, pose: Pose, pixel_size: F32) {
  pass.draw_quads(
    gpu.Buffer.of([pose]),
    :alpha,
    quad,
    (pixel, _) => color_at(pixel.position_2d(), pose, pixel_size),
  )
}

fn color_at(seen: Vec2, pose: Pose, pixel_size: F32) -> Rgba {
  at = pose.surface_at(seen)
  on_rim = smoothstep(-pixel_size, pixel_size, at.length() - rim_middle + rim_half_width)
  coverage = smoothstep(pixel_size, -pixel_size, at.length() - rim_radius)
  bowl_at(at, pose).mix(rim_at(at, pose), on_rim).with_alpha(coverage)
}

fn bowl_at(at: Vec2, pose: Pose) -> Rgb {
  radius = at.length()
  wall = (dish.floor_height(min(radius, 0.98) + 0.02) - dish.floor_height(min(radius, 0.98) - 0.02))
    / 0.04
  riffles = sin(radius * 105) * smoothstep(0.1, 0.08, (radius - 0.84).abs()) * 0.3
  normal = pose.normal(at.normalize_or_zero() * (wall + riffles + radius * 0.08))

  speckles = smoothstep(0.72, 0.9, noise(at.rotate(direction(0.4)) * 150) * noise(at * 113)) * 0.3
  chips = smoothstep(
    0.84,
    0.86,
    noise(at * 13) * 0.6 + noise(at * 47) * 0.2 + smoothstep(0.9, 1.02, radius) * 0.27,
  )
  glaze = (blue * (0.85 + noise(at * 4) * 0.3)).mix(white, speckles).mix(iron, chips)
  shine = light.gleam(normal, 70) * 0.3 + light.gleam(normal, 12) * 0.03
  (glaze * light.falling_on(normal) + rgb(0.7, 0.85, 1) * shine)
    * (1 - smoothstep(0.98, 1.02, radius) * 0.6)
}

fn rim_at(at: Vec2, pose: Pose) -> Rgb {
  across = ((at.length() - rim_middle) / rim_half_width).clamp(-1, 1)
  normal = pose.normal(at.normalize_or_zero() * (across * -1.9 + (noise(at * 16) - 0.5) * 0.3))
  tarnished = copper.mix(rgb(0.13, 0.12, 0.07), smoothstep(0.45, 1, noise(at * 9)) * 0.6)
  tarnished * light.falling_on(normal) + rgb(1, 0.7, 0.45) * (light.gleam(normal, 60) * 0.9)
}

// The shadow that the pan casts on the river.
pub fn draw_shadow(edit pass: RenderPass, pose: Pose) {
  pass.draw_quads(
    gpu.Buffer.of([pose.center - light.sun.xy() * 0.2]),
    :alpha,
    center => Quad.square(center, 1.25),
    (pixel, _) => black.with_alpha(smoothstep(0.5, 0.4, (pixel.uv - 0.5).length()) * 0.8),
  )
}
