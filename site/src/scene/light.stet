// The sunlight, which everything shares so that it all looks like one place.
import shading {
  Rgb, Vec2, Vec3, direction, exp, floor, fract, noise, rgb, sin, smoothstep, vec2, vec3,
}

// The sun is up and to the left. z points at the viewer.
pub const sun = vec3(-0.42, -0.52, 0.74)

// A shiny surface flashes when it faces halfway between the sun and the viewer.
const halfway = vec3(-0.225, -0.279, 0.933)

const sunlight = rgb(1.08, 0.97, 0.8)
const skylight = rgb(0.17, 0.21, 0.27)

pub fn falling_on(normal: Vec3) -> Rgb { skylight + sunlight * max(normal.dot(sun), 0) }

pub fn gleam(normal: Vec3, sharpness: F32) -> F32 { max(normal.dot(halfway), 0.001).pow(sharpness) }

// The light that gets through the trees, which shade the edges of the scene.
pub fn dapple(at: Vec2, time: F32) -> Rgb {
  swayed = at.rotate(direction(0.5)) + vec2(sin(time * 0.5 + at.y), sin(time * 0.37 + at.x)) * 0.04
  gaps = noise(swayed * 1.3 + 7) * 0.6 + noise(swayed * 4.1) * 0.4
  openness = gaps + 0.42 - min((at - vec2(0.55, 0.1)).length() * 0.25, 0.55)
  rgb(0.34, 0.44, 0.54).mix(rgb(1.06, 1.02, 0.94), smoothstep(0.35, 0.62, openness))
}

// The net of light that ripples cast on what's beneath them. Each square of a grid has a wandering
// point, and the net is bright where the two nearest are equally far away.
pub fn caustics(at: Vec2, time: F32) -> F32 {
  var nearest: F32 = 9, second: F32 = 9
  for column in 0..2 {
    for row in 0..2 {
      corner = at.map(floor) + vec2(F32(column), F32(row))
      phase = fract(corner.dot(vec2(0.618, 0.377)) + fract(corner.x * 0.29) * corner.y) * 60
      distance =
        (corner + vec2(sin(time + phase), sin(time * 0.8 + phase * 1.7)) * 0.3 - at).length()
      second = min(second, max(nearest, distance))
      nearest = min(nearest, distance)
    }
  }

  exp((nearest - second) * 11) * nearest * nearest * 3
}

// The slope of rippling water.
pub fn ripples(at: Vec2, time: F32) -> Vec2 {
  bend = noise(at * 1.7 + vec2(time * 0.2, 0)) * 7
  var slope = Vec2.zero()
  for k in 0..4 {
    heading = direction(F32(k) * 1.9 + 0.3)
    slope += heading * sin(at.dot(heading) * (9 + F32(k) * 5) + bend - time * (1.3 + F32(k) * 0.5))
  }

  slope / 4
}
