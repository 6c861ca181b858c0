test "the same time gives the same gravel, at any frame rate" {
  var slow = Game(1, 1.6), fast = Game(1, 1.6)
  input = Input { is_watching: true, aspect: 1.6 }
  for _ in 0..60 { slow.advance(input, 1.0 / 30.0) }
  for _ in 0..288 { fast.advance(input, 1.0 / 144.0) }
  expect slow.world.pan.shaking > 0.5
  expect slow.world.sediment.gravel == fast.world.sediment.gravel
}

test "new gravel has other grains, and another ring" {
  var game = Game(1, 1.6)
  first = World(1, 1.6)
  game.advance(Input { requests: [:new_gravel], aspect: 1.6 }, 0)
  expect game.world.keepsake != first.keepsake
  expect game.world.sediment.gravel.placed != first.sediment.gravel.placed
}
