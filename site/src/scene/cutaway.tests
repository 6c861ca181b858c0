import ../layout { Layout }
import ../world { World, play }

test "after a swirl, the slice shows gold low down, and stays inside its panel" {
  var world = World(1, Layout(1.6))
  play(edit world, 10s, [:swirl])
  pebbles = Cutaway(Vec2.zero(), world.pan, Vec2.zero()).pebbles(world.sediment)
  expect pebbles.size > 200
  expect pebbles.all(pebble => (pebble.at / cutaway_size).max_abs_component() < 0.5)

  // These are over the flat part of the floor, and y runs down.
  middle = pebbles.filter(pebble => pebble.at.x.abs() < 0.3).sorted_by(pebble => pebble.at.y)
  expect not middle[..middle.size / 2].any(pebble => pebble.metal > 0)
  expect middle[middle.size / 2..].any(pebble => pebble.metal > 0)
}

test "the slice still shows a load that lies away from the lip" {
  var world = World(1, Layout(1.6))
  play(edit world, 6667ms, [:down])
  expect Cutaway(Vec2.zero(), Pan { lip: vec2(1, 0) }, world.sediment.load_center()).axis.y > 0.8
}

test "the side that pours is drawn lower" {
  side: F32 = each(1.0, -1.0)
  cutaway = Cutaway(Vec2.zero(), Pan { tilt: vec2(side, 0), lip: vec2(side, 0) }, Vec2.zero())
  expect cutaway.place_of(side, 0).y > cutaway.place_of(-side, 0).y
}
