// The cobbles under the river. They never move, so they're drawn once, on a tile that repeats.
import gpu
import graphics { Extent, Texture }
import shading { Camera2d, Rgb, Vec2, srgb, vec2 }
import ../dice { Dice }
import ./pebble { Pebble }

pub const tile_size: F32 = 4.5

const stone_colors: [Rgb; 7] = [
  srgb(0xa39c8c), srgb(0x7d858a), srgb(0xb99c72), srgb(0x9c6a4c), srgb(0x66716a), srgb(0xcfc4ac),
  srgb(0x8c7f6c),
]

// How wide the tile has to be to look sharp, in steps of 512 pixels.
pub fn pixels_for(pixel_size: F32) -> Extent {
  (tile_size / pixel_size / 512).ceil().to_int_clamped(1, 5) * 512
}

pub fn draw_tile(tile_pixels: Extent) -> Texture {
  stones = gpu.Buffer.of(scatter().flat_map(with_wrapped_copies))
  graphics.create_texture_by_drawing(
    tile_pixels,
    tile_pixels,
    srgb(0x5e523e).opaque(),
    format: :rgba8,
    (edit pass) => {
      pass.camera = Camera2d { top_left: Vec2.zero(), size: vec2(tile_size, tile_size) }
      pass.draw_quads(
        stones,
        :premultiplied,
        stone => stone.quad(),
        (pixel, stone) => stone.weathered_at(pixel.uv)
          .color_at(pixel.uv, tile_size / F32(tile_pixels)),
      )
    },
  )
}

// Shingle lies anywhere, and cobbles lie on it wherever they have room.
fn scatter() -> List<Pebble> {
  var dice = Dice(7), shingle = List<Pebble>(), cobbles = List<Pebble>()
  for k in 0..6000 {
    shingle.push(random_stone(edit dice, 0.012 + F32(k) * 0.000005))
  }

  for k in 0..1600 {
    stone = random_stone(edit dice, 0.045 + 0.2 / (1 + F32(k) * 0.009))
    if cobbles.all(other => (other.at - stone.at).length() > other.radius + stone.radius * 0.8) {
      cobbles.push(stone)
    }
  }

  shingle + cobbles.reversed()
}

fn random_stone(edit dice: Dice, radius: F32) -> Pebble {
  Pebble {
    at: vec2(dice.fraction(), dice.fraction()) * tile_size,
    radius,
    angle: dice.fraction() * 7,
    seed: dice.fraction(),
    color: stone_colors[dice.below(stone_colors.size)] * (0.6 + dice.fraction() * 0.4 + radius * 2),
  }
}

// A stone that crosses one edge of the tile has to show at the opposite edge too.
fn with_wrapped_copies(stone: Pebble) -> List<Pebble> {
  across = stone.at.map(x => if x < tile_size / 2 { tile_size } else { -tile_size })
  shifts = [Vec2.zero(), vec2(across.x, 0), vec2(0, across.y), across]
  shifts
    .map(shift => Pebble { ..stone, at: stone.at + shift })
    .filter(
      moved => (moved.at - tile_size / 2).max_abs_component() < tile_size / 2 + moved.radius * 2
    )
}
