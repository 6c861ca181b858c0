// Young trout, which patrol the water upstream of the pan. The time alone says where each one is.
import gpu
import graphics { RenderPass }
import shading {
  Quad, Rgba, Vec2, direction, mix, noise, random, rgb, saturate, sin, smoothstep, sqrt, vec2,
}
import ../layout { Layout }
import ./light

const count = 7

data Trout { at: Vec2, heading: Vec2, half_length: F32, stroke: F32 }

pub fn draw(edit pass: RenderPass, layout: Layout, time: F32) {
  pass.draw_quads(
    gpu.Buffer.of(List.filled_by(count, id => trout_at(id, layout, time))),
    :premultiplied,
    trout => Quad.square(trout.at, trout.half_length + 0.1),
    (pixel, trout) => trout.color_at(pixel.position_2d(), time),
  )
}

fn trout_at(id: Int, layout: Layout, time: F32) -> Trout {
  at = place_of(id, layout, time)
  heading = (place_of(id, layout, time + 0.3) - at).normalize_or_zero()
  Trout { at, heading, half_length: 0.11 + random(id) * 0.07, stroke: time * 7 + F32(id) }
}

// Each swims in bursts, along a loop that's bent around the pan and stops short of the sandbar.
pub fn place_of(id: Int, layout: Layout, time: F32) -> Vec2 {
  lap = time * 0.09 + sin(time * 0.8 + F32(id) * 2) * 0.06 + F32(id % 2) * 3.4 - F32(id) * 0.08
  radius = 1.4 + random(id + 20) * 0.3 + direction(lap).x * 0.22
  layout.downstream().rotate(direction(sin(lap) * 2)) * -radius
}

fn Trout.color_at(self, seen: Vec2, time: F32) -> Rgba {
  (body, shaded) = (@on_body(seen), @on_body(seen + light.sun.xy() * 0.09))
  shadow = smoothstep(0.1, -0.1, outside(shaded)) * 0.55
  flank = saturate(body.y.abs() / 0.16)
  spots = smoothstep(0.6, 0.8, noise(body * 26))
  eye = smoothstep(0.035, 0.02, vec2(body.x - 0.8, body.y.abs() - 0.07).length())
  skin =
    rgb(0.3, 0.27, 0.08).mix(rgb(0.62, 0.3, 0.18), flank * flank) * (1 - max(spots * 0.75, eye))

  fin = smoothstep(
    0.11,
    0.08,
    vec2(body.x - 0.6 + body.y.abs(), (body.y.abs() - 0.2) * 0.8).length(),
  )
  coverage = max(smoothstep(0.02, -0.02, outside(body)), fin * 0.5)
  (skin * light.dapple(seen, time) * coverage).with_alpha(mix(shadow, 1, coverage))
}

// x runs from -1.0 at the tail to 1.0 at the nose, and y is measured from the flexing spine.
fn Trout.on_body(self, seen: Vec2) -> Vec2 {
  offset = (seen - @at) / @half_length
  along = offset.dot(@heading)
  vec2(along, offset.cross(@heading) + sin(@stroke + along * 3) * (1 - along).powi(2) * 0.035)
}

// Roughly how far a point is outside the body and the tail.
fn outside(point: Vec2) -> F32 {
  girth = sqrt(saturate(1 - point.x * point.x)) * (0.13 + point.x * 0.11)
  max(point.y.abs() - max(girth, (point.x + 0.66) * -0.6), point.x.abs() - 0.97)
}
