fn World.play(edit self, seconds: Int, hands: Hands = Hands {}) {
  for _ in 0..seconds * 60 { @step(hands) }
}

test "the opening scoop puts every grain in the pan" {
  var world = World(1, Layout(1.6))
  world.play(3)
  expect world.sediment.gravel.heap.is_empty()
}

test "whatever the seed, the world opens with its ring buried in the pan" (seed: i32) {
  set_time_limit(120s)
  var world = World(seed, Layout(1.6))
  world.step(Hands {})
  expect world.sediment.gravel.count_in_pan(:ring) == 1
  expect world.search.ring == :buried
}

test "a scoop brings the discards back, and one from an empty heap does nothing" {
  var world = World(1, Layout(1.6))
  world.play(6, Hands { keys: [:up] })
  world.play(1)
  expect not world.sediment.gravel.heap.is_empty()
  world.scoop()
  world.play(2)
  expect world.sediment.gravel.heap.is_empty()
  world.scoop()
  expect world.to_scoop == 0
}

test "S still swirls the pan of a world that has been open for a week" {
  var world = World(1, Layout(1.6))
  world.time = 7 * 24 * 3600
  world.play(3, Hands { keys: [:swirl] })
  expect world.pan.shaking > 0.8 and world.pan.spin > 0.5
}
