// The sheet of water that runs over the lip, and the foam and ripples where it meets the river.
import gpu
import graphics { RenderPass }
import shading { Quad, Rgba, Vec2, direction, noise, rgb, saturate, sin, smoothstep, vec2 }
import ../pan { Pan }
import ./pose { Pose }

const sheet_color = rgb(0.16, 0.42, 0.52)
const foam = rgb(0.8, 0.93, 0.96)

pub fn draw(edit pass: RenderPass, pan: Pan, time: F32) {
  pass.draw_quads(
    gpu.Buffer.of([pan]),
    :alpha,
    quad,
    (pixel, _) => color_at(pixel.position_2d(), pan, time),
  )
}

fn quad(pan: Pan) -> Quad { Quad.square(pan.offset + pan.lip * 1.1, 0.95) }

fn color_at(seen: Vec2, pan: Pan, time: F32) -> Rgba {
  at = Pose(pan).surface_at(seen)
  past_lip = at.length() - 1
  aside = at.cross(pan.lip).atan2(at.dot(pan.lip) + 0.00001)

  // A harder pour runs over more of the lip, and the sheet narrows as it falls.
  half_width = 0.2 + pan.pouring * 0.36 - past_lip * 0.4
  in_stream = smoothstep(0, 0.22, half_width - aside.abs())
  strands = noise(vec2(aside * 55, past_lip * 5 - time * 7))
    * noise(vec2(aside * 23, past_lip * 9 - time * 9))
  sheet = in_stream * smoothstep(-0.07, 0.02, past_lip) * smoothstep(0.24, 0.08, past_lip)

  from_splash = vec2(past_lip - 0.19, aside * 0.36).length()
  froth = bubbles_at(vec2(aside, past_lip - time * 0.5), time) * smoothstep(0.2, 0.02, from_splash)
  rings = rings_at(at, from_splash, time) * smoothstep(0.08, 0.2, past_lip)
  fade = smoothstep(0, 0.5, pan.pouring) * smoothstep(0.95, 0.6, (seen - quad(pan).center).length())
  sheet_color.mix(foam, saturate(strands * 1.2 + (froth + rings) * 3))
    .with_alpha(saturate(sheet * (0.25 + strands * 0.6) + froth * 0.7 + rings) * fade)
}

fn bubbles_at(at: Vec2, time: F32) -> F32 {
  smoothstep(
    0.45,
    0.8,
    noise(at.rotate(direction(0.5)) * 70) * 0.5 + noise(at * 24 + time * 2) * 0.5,
  )
}

fn rings_at(at: Vec2, from_splash: F32, time: F32) -> F32 {
  crest = smoothstep(0.6, 1, sin(from_splash * 75 - time * 10 + noise(at * 7) * 5))
  crest * smoothstep(0.42, 0.1, from_splash) * 0.14
}
