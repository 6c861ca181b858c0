// The water in the pan, through which everything in it is seen.
import gpu
import graphics { RenderPass, Texture }
import shading { Camera2d, Rgba, Vec2, exp, fract, mix, noise, rgb, saturate, sin, smoothstep }
import ../dish
import ../pan { Pan }
import ./enamel
import ./light
import ./pose { Pose }

const foam = rgb(0.6, 0.85, 0.95)
const absorption = rgb(1.1, 0.35, 0.3)

// `contents` is a premultiplied picture of the dry pan, which was taken by this pass's camera.
pub fn draw(edit pass: RenderPass, contents: Texture, pan: Pan, time: F32) {
  camera = pass.camera
  pass.draw_quads(
    gpu.Buffer.of([Pose(pan)]),
    :premultiplied,
    enamel.quad,
    (pixel, _) => color_at(pixel.position_2d(), contents, camera, pan, time),
  )
}

fn color_at(seen: Vec2, contents: Texture, camera: Camera2d, pan: Pan, time: F32) -> Rgba {
  pose = Pose(pan)
  at = pose.surface_at(seen)
  inside = smoothstep(1.015, 0.995, at.length())
  stirring = saturate(pan.shaking + pan.pouring)
  slope = light.ripples(at * 1.3, time * 1.6) * (0.25 + stirring * 0.6)
    + at * (sin(at.length() * 34 + time * 9) * pan.shaking * 0.35)
  above_floor = pan.water_level(at) + slope.x * 0.014 - dish.floor_height(at.length())
  depth = max(above_floor, 0) * inside
  wet = smoothstep(0, 0.03, depth)

  under = contents.sample((seen + slope * (depth * 0.03) - camera.top_left) / camera.size)
  shimmer =
    light.caustics(at * 4.5 + light.ripples(at, time) * 0.3 + pan.slosh * 6, time * 1.4) * wet
  color = under.rgb() * (absorption * -depth).map(exp) * (1 + shimmer * 0.55)
    + rgb(0.01, 0.05, 0.06) * depth

  waterline = smoothstep(-0.002, 0.001, above_floor) * exp(depth * -170) * noise(at * 14 + slope)
    * (0.2 + stirring * 0.3)
  reflection =
    light.gleam(pose.normal(slope * 0.5 + pose.downhill * pose.angle + pan.slosh * 2), 260) * 0.25
  froth = streaks(at, pan.current(at), time) * max(wet, pan.pouring * 0.5) * 0.15
  color.mix(foam, saturate(waterline + reflection * wet + froth) * inside).with_alpha(under.a)
}

// Wisps that ride the current. Two patterns take turns, so that neither is stretched for long.
fn streaks(at: Vec2, current: Vec2, time: F32) -> F32 {
  (first, second) = (fract(time * 1.5), fract(time * 1.5 + 0.5))
  pattern = mix(
    wisps(at - current * (first * 0.5 - 0.25), current),
    wisps(at - current * (second * 0.5 - 0.25) + 5, current),
    (first * 2 - 1).abs(),
  )
  pattern * saturate(current.length())
}

// Noise that's smeared along the current.
fn wisps(at: Vec2, current: Vec2) -> F32 {
  var total: F32 = 0
  for k in 0..5 {
    total += noise(at * 38 + current.normalize_or_zero() * F32(k))
  }

  smoothstep(0.56, 0.8, total / 5)
}
