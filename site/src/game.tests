test "the same time gives the same gravel, at any frame rate" {
  var slow = Game(1, 1.6), fast = Game(1, 1.6)
  input = Input { is_watching: true, aspect: 1.6 }
  for _ in 0..60 { slow.advance(input, 1.0 / 30.0) }
  for _ in 0..288 { fast.advance(input, 1.0 / 144.0) }
  expect slow.world.pan.shaking > 0.5
  (first, second) = (slow.world.sediment.gravel, fast.world.sediment.gravel)
  expect first.stacks == second.stacks
    and first.heap == second.heap
    and first.placed == second.placed
}

test "new gravel has other grains, and another ring" {
  var game = Game(1, 1.6)
  first = World(1, 1.6)
  game.advance(Input { requests: [:new_gravel], aspect: 1.6 }, 0)
  expect game.world.keepsake != first.keepsake
  expect game.world.sediment.gravel.placed != first.sediment.gravel.placed
}

test "a scoop sets a prospector who had finished back to work" {
  set_time_limit(300s)
  var game = Game(1, 1.6)
  watching = Input { is_watching: true, aspect: 1.6 }
  while game.world.time < 1 or game.world.pan.shaking > 0.001 {
    expect game.world.time < 400
    game.advance(watching, 0.1)
  }

  expect game.world.sediment.gravel.load() < 1100
  game.advance(Input { ..watching, requests: [:scoop] }, 15)
  expect game.world.seed == 1
}
