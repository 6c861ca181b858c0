import ./hands { Hands }

test "the prospector finds the ring, keeps most of the gold and then asks for new gravel" {
  set_time_limit(300s)
  var world = World(each(1, 2, 3), 1.6), prospector = Prospector()
  loop {
    expect world.time < 400
    match prospector.step(world) {
      some(:scoop) => world.scoop()
      some(:new_gravel) => break
      none => world.step(Hands { pointer: prospector.pointer })
    }
  }

  expect world.search.is_found()
  expect world.sediment.gravel.load() < 1100
  expect world.sediment.gravel.count_in_pan(:gold) > 240
}
