// The river, and the sandbar that the heap stands on.
import graphics { Texture }
import shading { Rgb, Vec2, direction, exp, noise, rgb, saturate, sin, smoothstep, vec2 }
import ../layout { Layout }
import ./light
import ./riverbed

const sand = rgb(0.44, 0.34, 0.2)
const foam = rgb(0.8, 0.88, 0.86)
const deep_water = rgb(0.002, 0.05, 0.056)

// Water absorbs red light soonest.
const absorption = rgb(1.35, 0.56, 0.6)

pub fn color_at(at: Vec2, bed: Texture, layout: Layout, time: F32) -> Rgb {
  drifted = at - layout.downstream() * (time * 0.16)
  slope = light.ripples(drifted, time)
  offshore = distance_from_bar(at, layout) + slope.x * 0.012
  depth = (1 - exp(max(offshore, 0) * -2.4)) * (0.8 + noise(at * 0.6 + 3) * 1.0)

  seen = at + slope * (depth * 0.012)
  stones = bed.sample(seen / riverbed.tile_size, 0.4).rgb()
  sandiness = smoothstep(0.24, 0.1, offshore + min(stones.g, 0.3) * 0.3)
  ground = stones.mix(sand_at(seen, offshore), sandiness)

  shimmer = light.caustics(drifted * 3.4 + slope * 0.33, time) * smoothstep(0, 0.2, offshore)
  through_water =
    ground * (0.78 + shimmer * 1.5) * (absorption * -depth).map(exp) + deep_water * (depth * 0.5)
  sky = rgb(0.04, 0.09, 0.1) * smoothstep(0.25, 0.75, slope.dot(vec2(0.7, 0.7)))
    * saturate(depth * 2)
  (through_water + sky).mix(foam, foam_at(at, offshore, time)) * light.dapple(at, time)
}

// The bar is round at its head, and trails away downstream. The distance is negative on dry sand.
pub fn distance_from_bar(at: Vec2, layout: Layout) -> F32 {
  from_heap = at - layout.heap
  along = max(from_heap.dot(layout.downstream()), 0)
  width = 0.52 + min(along, 1.5) * 0.28 + noise(at * 2.3) * 0.13
  (from_heap - layout.downstream() * along).length() - width
}

// The sand is dark where the river has wetted it.
fn sand_at(at: Vec2, offshore: F32) -> Rgb {
  grit = noise(at.rotate(direction(0.6)) * 190) * 0.3
  tide_marks = sin(offshore * 60 + noise(at * 6) * 7) * 0.045
  sand * (0.55 + grit + tide_marks + smoothstep(-0.02, -0.16, offshore) * 0.32)
}

fn foam_at(at: Vec2, offshore: F32, time: F32) -> F32 {
  bubbles = noise(at * 55 + time * 0.7)
  edge = smoothstep(0.014, 0, (offshore - 0.004).abs())
  wavelets = smoothstep(0.75, 1, sin(offshore * 70 + time * 1.7))
    * smoothstep(0.09, 0, (offshore - 0.06).abs())
  (edge * 0.6 + wavelets * 0.22) * (0.25 + bubbles * 0.75)
}
