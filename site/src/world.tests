import ./grain { Grain, Mineral }
import ./hands { Key }

// A world whose pan holds just these counts. The ring is among them, under the rest.
pub fn panned_down_to(
  grains: Int,
  gold: Int,
  is_found: Bool,
  rest: Mineral = :quartz,
  seed: Int = 1,
  is_ring_in_heap: Bool = false,
) -> World {
  var minerals = List.filled(300 - gold, Mineral.gold)
    + List.filled(13_699, rest)
    + List.filled(gold, Mineral.gold)
  minerals.insert(if is_ring_in_heap { 0 } else { minerals.size }, :ring)
  var sediment = Sediment(List.filled_by(14_000, id => Grain { id, mineral: minerals[id] }), seed)
  while sediment.gravel.load() < grains { sediment.scoop_grain() }

  var found = Search()
  if is_found { found.step(:clear, 3) }
  found.step(search.look_for_ring(sediment), 60)
  World { seed, sediment, keepsake: keepsake.hidden_in(seed), search: found, layout: Layout(1.6) }
}

pub fn play(edit world: World, time: Duration, keys: [Key] = []) {
  hands = Hands { keys }
  for _ in 0..time.ms() * 60 / 1000 { world.step(hands) }
}

// Pours without ever swirling, until the ring has gone over the lip.
pub fn pour_out_ring(edit world: World) {
  while world.search.ring != :discarded {
    expect world.time < 400
    world.step(Hands { keys: if world.time % 9 < 7 { [:right] } else { [] } })
  }
}

test "the opening scoop puts every grain in the pan" {
  var world = World(1, Layout(1.6))
  play(edit world, 3s)
  expect world.sediment.gravel.heap.is_empty()
}

test "whatever the seed, the world opens with its ring buried in the pan" (seed: i32) {
  set_time_limit(120s)
  var world = World(seed, Layout(1.6))
  world.step(Hands {})
  expect world.sediment.gravel.count_in_pan(:ring) == 1
  expect world.search.ring == :buried
}

test "a scoop brings the discards back, and one from an empty heap does nothing" {
  var world = World(1, Layout(1.6))
  play(edit world, 6s, [:up])
  play(edit world, 1s)
  expect not world.sediment.gravel.heap.is_empty()
  world.scoop()
  play(edit world, 2s)
  expect world.sediment.gravel.heap.is_empty()
  world.scoop()
  expect world.to_scoop == 0
}

test "S still swirls the pan of a world that has been open for a week" {
  var world = World(1, Layout(1.6))
  world.time = 7 * 24 * 3600
  play(edit world, 3s, [:swirl])
  expect world.pan.shaking > 0.8 and world.pan.spin > 0.5
}

// The counts were taken from a run. Retuning the physics will change them, but nothing else should.
test "the same keys on the same gravel leave the same counts" {
  set_time_limit(120s)
  var world = World(1, Layout(1.6)), counts = List<(Int, Int)>()
  for round in 0..12 {
    play(edit world, 4s, [:swirl])
    play(edit world, 6s, if round < 9 { [:right] } else { [:up, :swirl] })
    if round == 6 { world.scoop() }
    gravel = world.sediment.gravel
    counts.push((gravel.load(), gravel.count_in_pan(:gold)))
  }

  expect counts == [
    (12785, 300), (11243, 300), (9599, 300), (8040, 300), (6682, 300), (5480, 300), (4444, 299),
    (6667, 299), (5352, 298), (5149, 298), (4985, 298), (4854, 298),
  ]
}
