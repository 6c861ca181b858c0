// How the grains look, and the order in which they're drawn.
import shading { Rgb, Vec2, random, rgb, srgb }
import ../grain { Grain, Mineral }
import ../stack
import ../tracks { Track }
import ../world { World }
import ./pebble { Pebble }

// A grain's color is somewhere between the two.
data Finish { color: Rgb, stain: Rgb, radius: F32, gloss: F32, metal: F32 = 0.0 }

const quartz = Finish { color: srgb(0xe9e1d0), stain: srgb(0xb9814e), radius: 0.018, gloss: 0.2 }
const slate = Finish { color: srgb(0x8e9695), stain: srgb(0x75705c), radius: 0.018, gloss: 0.1 }
const garnet = Finish { color: srgb(0xa82338), stain: srgb(0xc9523f), radius: 0.0145, gloss: 0.5 }

const black_sand = Finish {
  color: srgb(0x17161b),
  stain: srgb(0x322e33),
  radius: 0.015,
  gloss: 0.16,
}

const gold = Finish {
  color: rgb(1, 0.56, 0.04),
  stain: rgb(1, 0.42, 0.02),
  radius: 0.0165,
  gloss: 0.6,
  metal: 1.0,
}

table finish_of(mineral: Mineral) -> Finish {
  :quartz        => quartz
  :slate         => slate
  :garnet        => garnet
  :black_sand    => black_sand
  :gold or :ring => gold
}

// Each list runs from the lowest grain to the highest.
pub data Layers {
  discarded: List<Pebble> = [],
  in_pan: List<Pebble> = [],
  airborne: List<Pebble> = [],
}

pub fn layers(world: World) -> Layers {
  var all = Layers {}
  gravel = world.sediment.gravel
  for grain in gravel.heap {
    all.discarded.push(pebble_for(grain, world.tracks[grain.id]))
  }

  for level in 0..stack.capacity {
    for pile in gravel.stacks {
      grain = pile.grains.get(level) else continue
      track = world.tracks[grain.id]
      edit layer = if track.stage == :in_pan { all.in_pan } else { all.airborne }
      layer.push(pebble_for(grain, track))
    }
  }

  all
}

fn pebble_for(grain: Grain, track: Track) -> Pebble {
  finish = finish_of(grain.mineral)
  (seed, size) = (random(grain.id + 50_000), random(grain.id + 100_000))

  // Gold is bright enough to shine from the shade.
  light = track.light + (1 - track.light) * finish.metal * 0.6
  Pebble {
    at: track.seen,
    radius: finish.radius * (0.72 + size * size * size * 0.8),
    // A grain rolls as it travels.
    angle: seed * 50 + (track.at.x + track.at.y) * 14,
    seed,
    color: finish.color.mix(finish.stain, seed * seed) * light,
    gloss: finish.gloss * light,
    metal: finish.metal,
  }
}
