import ../hands { Hands }
import ../world { World }

test "after a swirl, the slice shows gold low down, and stays inside its panel" {
  var world = World(1, 1.6)
  for _ in 0..600 { world.step(Hands { keys: [:swirl] }) }
  pebbles = Cutaway(Vec2.zero(), world.pan).pebbles(world.sediment)
  expect pebbles.size > 200
  expect pebbles.all(pebble => (pebble.at / cutaway_size).max_abs_component() < 0.5)

  // These are over the flat part of the floor, and y runs down.
  middle = pebbles.filter(pebble => pebble.at.x.abs() < 0.3).sorted_by(pebble => pebble.at.y)
  expect not middle[..middle.size / 2].any(pebble => pebble.metal > 0)
  expect middle[middle.size / 2..].any(pebble => pebble.metal > 0)
}

test "the side that pours is drawn lower" {
  side: F32 = each(1.0, -1.0)
  cutaway = Cutaway(Vec2.zero(), Pan { tilt: vec2(side, 0), lip: vec2(side, 0) })
  expect cutaway.place_of(side, 0).y > cutaway.place_of(-side, 0).y
}
