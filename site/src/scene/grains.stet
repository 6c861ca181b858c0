// How the grains look.
import gpu
import graphics { RenderPass }
import shading { Quad, Rgb, Rgba, Vec2, fract, exp, rgb, saturate, sin, srgb, vec2 }
import ../grain { Mineral }
import ./pebble { Pebble }
import ./ring
import ./tracks { Stage, Track, Tracks }

// A grain's color is somewhere between the two.
data Finish { color: Rgb, stain: Rgb, radius: F32, gloss: F32, metal: F32 = 0.0 }

const quartz = Finish { color: srgb(0xe9e1d0), stain: srgb(0xb9814e), radius: 0.018, gloss: 0.2 }
const slate = Finish { color: srgb(0x8e9695), stain: srgb(0x75705c), radius: 0.018, gloss: 0.1 }
const garnet = Finish { color: srgb(0x8c1a30), stain: srgb(0xa8402f), radius: 0.0145, gloss: 0.5 }

const black_sand = Finish {
  color: srgb(0x17161b),
  stain: srgb(0x322e33),
  radius: 0.015,
  gloss: 0.1,
}

const gold = Finish {
  color: rgb(1, 0.6, 0.09),
  stain: rgb(1, 0.48, 0.05),
  radius: 0.0165,
  gloss: 0.7,
  metal: 1.0,
}

table finish_of(mineral: Mineral) -> Finish {
  :quartz     => quartz
  :slate      => slate
  :garnet     => garnet
  :black_sand => black_sand
  :gold       => gold
  :ring       => Finish { ..gold, radius: ring.radius }
}

// Each grain is a square of two triangles.
const corners: [Vec2; 6] = [vec2(0, 0), vec2(1, 0), vec2(0, 1), vec2(0, 1), vec2(1, 0), vec2(1, 1)]

pub type Layer = under_pan | in_pan | over_pan

table layer_of(stage: Stage) -> Layer {
  :adrift or :on_heap    => :under_pan
  :in_pan                => :in_pan
  :spilling or :airborne => :over_pan
}

// Draws the grains of one layer. `order` has the ids of all grains, from the lowest to the highest.
pub fn draw(
  edit pass: RenderPass,
  layer: Layer,
  tracks: Tracks,
  order: gpu.Buffer<u32>,
  pixel_size: F32,
) {
  (camera, stone_color) = (pass.camera, tracks.stone_color)
  pass.draw(
    :triangles,
    order.size * corners.size,
    1,
    :premultiplied,
    (vertex, _) => {
      track = tracks.all.items()[order.items()[u32.wrap(vertex) / 6]]
      if layer_of(track.stage) != layer { return none }
      (pebble, uv) = (pebble_for(track), corners[u32.wrap(vertex) % 6])
      some((camera.project(pebble.place_of(uv)), (pebble, uv, track.mineral == :ring)))
    },
    (_, (pebble, uv, is_ring), _) => {
      if not is_ring { return pebble.color_at(uv, pixel_size) }
      offset = (pebble.place_of(uv) - pebble.at) / pebble.radius
      ring.color_at(offset, pebble.angle * 0.3, stone_color, pixel_size / pebble.radius)
    },
  )
}

// Gold that lies in the open flashes now and then, and more often while it rolls.
pub fn draw_glints(edit pass: RenderPass, tracks: Tracks, time: F32) {
  camera = pass.camera
  pass.draw(
    :triangles,
    tracks.all.size * corners.size,
    1,
    :add,
    (vertex, _) => {
      track = tracks.all.items()[u32.wrap(vertex) / 6]
      (pebble, uv) = (pebble_for(track), corners[u32.wrap(vertex) % 6])
      if pebble.metal == 0 or track.cover >= 1 or track.stage == :adrift { return none }
      flash = saturate(sin(time * (0.7 + pebble.seed) + pebble.angle)).powi(30)
      some((camera.project(pebble.at + (uv - 0.5) * 0.15), (uv, flash)))
    },
    (_, (uv, flash), _) => glint_at(uv * 2 - 1, flash),
  )
}

// A steady glow, and a star with four points.
fn glint_at(offset: Vec2, flash: F32) -> Rgba {
  fade = saturate(1 - offset.length())
  rays = exp(min(offset.x.abs(), offset.y.abs()) * -38) * fade * fade
  (
    rgb(1, 0.5, 0.05) * (fade.powi(3) * 0.07)
      + rgb(1, 0.85, 0.5) * ((rays * 1.6 + fade.powi(10)) * flash)
  ).opaque()
}

// A typical grain of a mineral. `seed` picks its outline and its tint.
pub fn pebble_of(mineral: Mineral, seed: F32, light: F32) -> Pebble {
  finish = finish_of(mineral)

  // Gold is bright enough to shine from the shade.
  brightness = light + (1 - light) * finish.metal * 0.6
  Pebble {
    at: Vec2.zero(),
    radius: finish.radius,
    angle: seed * 50,
    seed,
    color: finish.color.mix(finish.stain, seed * seed) * brightness,
    gloss: finish.gloss * brightness,
    metal: finish.metal,
  }
}

// Grains vary in size, and roll as they travel.
fn pebble_for(track: Track) -> Pebble {
  var pebble = pebble_of(track.mineral, fract(track.scatter.x * 97), track.light)
  pebble.at = track.seen
  pebble.angle += (track.at.x + track.at.y) * 14
  if track.mineral != :ring {
    pebble.radius *= 0.72 + fract(track.scatter.y * 89).powi(3) * 0.8
  }

  pebble
}
