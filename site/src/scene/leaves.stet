// Fallen leaves, which float down the river. The time alone says where each one is.
import gpu
import graphics { RenderPass }
import shading {
  Quad, Rgb, Rgba, Vec2, direction, mix, modulo, noise, random, rgb, sin, smoothstep, vec2,
}
import ../layout { Layout }
import ./light

const count = 14
const half_length: F32 = 0.1

// A leaf starts again after this distance, well out of sight.
const course: F32 = 14

data Leaf { at: Vec2, heading: Vec2, color: Rgb }

pub fn draw(edit pass: RenderPass, layout: Layout, time: F32) {
  leaves = List.filled_by(count, id => Leaf {
    at: place_of(id, layout, time),
    heading: direction(F32(id) + time * (random(id) - 0.5) * 0.7),
    color: rgb(0.55, 0.07, 0.02).mix(rgb(0.7, 0.3, 0.03), random(id + 30)),
  })

  pass.draw_quads(
    gpu.Buffer.of(leaves),
    :premultiplied,
    leaf => Quad.square(leaf.at, half_length + 0.14),
    (pixel, leaf) => leaf.color_at(pixel.position_2d(), time),
  )
}

// The current parts around the pan, and stays wide of the sandbar.
pub fn place_of(id: Int, layout: Layout, time: F32) -> Vec2 {
  along = modulo(F32(id) + time * (0.12 + random(id + 60) * 0.05), course) - course / 2
  aside = random(id + 90) * 0.5 + smoothstep(-2.8, -0.2, along) * 1.25
  layout.downstream().rotate(vec2(along, if id % 2 == 0 { aside } else { -aside }))
}

fn Leaf.color_at(self, seen: Vec2, time: F32) -> Rgba {
  point = (seen - @at).rotate(@heading) / half_length
  shaded = (seen + light.sun.xy() * 0.14 - @at).rotate(@heading) / half_length
  shadow = smoothstep(0.2, -0.2, outside(shaded)) * 0.55
  coverage = smoothstep(0.03, -0.03, outside(point) + sin(point.x * 34) * 0.015)
  veins = max(
    smoothstep(0.05, 0, point.y.abs()),
    smoothstep(0.8, 1, sin((point.x - point.y.abs()) * 17)) * 0.6,
  )
  blade = @color * (0.65 + noise(point * 3) * 0.5 + point.y * 0.4) + rgb(0.2, 0.14, 0.03) * veins
  (blade * light.dapple(seen, time) * coverage).with_alpha(mix(shadow, 1, coverage))
}

// Roughly how far a point is outside the blade and the stalk.
fn outside(point: Vec2) -> F32 {
  blade = point.y.abs() - (1 - point.x * point.x) * (0.48 - min(point.x, 1) * 0.16)
  min(blade, max(point.y.abs() - 0.025, (point.x + 1).abs() - 0.35))
}
