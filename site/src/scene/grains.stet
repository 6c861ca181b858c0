// How the grains look.
import gpu
import graphics { RenderPass }
import shading { Quad, Rgb, Vec2, fract, rgb, srgb, vec2 }
import ../grain { Mineral }
import ./pebble { Pebble }
import ./tracks { Stage, Track, Tracks }

// A grain's color is somewhere between the two.
data Finish { color: Rgb, stain: Rgb, radius: F32, gloss: F32, metal: F32 = 0.0 }

const quartz = Finish { color: srgb(0xe9e1d0), stain: srgb(0xb9814e), radius: 0.018, gloss: 0.2 }
const slate = Finish { color: srgb(0x8e9695), stain: srgb(0x75705c), radius: 0.018, gloss: 0.1 }
const garnet = Finish { color: srgb(0xa82338), stain: srgb(0xc9523f), radius: 0.0145, gloss: 0.5 }

const black_sand = Finish {
  color: srgb(0x17161b),
  stain: srgb(0x322e33),
  radius: 0.015,
  gloss: 0.16,
}

const gold = Finish {
  color: rgb(1, 0.56, 0.04),
  stain: rgb(1, 0.42, 0.02),
  radius: 0.0165,
  gloss: 0.6,
  metal: 1.0,
}

table finish_of(mineral: Mineral) -> Finish {
  :quartz        => quartz
  :slate         => slate
  :garnet        => garnet
  :black_sand    => black_sand
  :gold or :ring => gold
}

// Each grain is a square of two triangles.
const corners: [Vec2; 6] = [vec2(0, 0), vec2(1, 0), vec2(0, 1), vec2(0, 1), vec2(1, 0), vec2(1, 1)]

pub type Layer = under_pan | in_pan | over_pan

table layer_of(stage: Stage) -> Layer {
  :adrift or :on_heap => :under_pan
  :in_pan             => :in_pan
  :airborne           => :over_pan
}

// Draws the grains of one layer. `order` has the ids of all grains, from the lowest to the highest.
pub fn draw(
  edit pass: RenderPass,
  layer: Layer,
  tracks: Tracks,
  order: gpu.Buffer<u32>,
  pixel_size: F32,
) {
  camera = pass.camera
  pass.draw(
    :triangles,
    order.size * corners.size,
    1,
    :premultiplied,
    (vertex, _) => {
      track = tracks.all.items()[order.items()[u32.wrap(vertex) / 6]]
      if layer_of(track.stage) != layer { return none }
      (pebble, uv) = (pebble_for(track), corners[u32.wrap(vertex) % 6])
      some((camera.project(pebble.place_of(uv)), (pebble, uv)))
    },
    (_, (pebble, uv), _) => pebble.color_at(uv, pixel_size),
  )
}

fn pebble_for(track: Track) -> Pebble {
  finish = finish_of(track.mineral)
  (seed, size) = (fract(track.scatter.x * 97), fract(track.scatter.y * 89))

  // Gold is bright enough to shine from the shade.
  light = track.light + (1 - track.light) * finish.metal * 0.6
  Pebble {
    at: track.seen,
    radius: finish.radius * (0.72 + size * size * size * 0.8),
    // A grain rolls as it travels.
    angle: seed * 50 + (track.at.x + track.at.y) * 14,
    seed,
    color: finish.color.mix(finish.stain, seed * seed) * light,
    gloss: finish.gloss * light,
    metal: finish.metal,
  }
}
