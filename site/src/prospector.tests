import ./hands { Hands }
import ./layout { Layout }

test "the prospector finds the ring, keeps most of the gold and then asks for new gravel" {
  set_time_limit(300s)
  var world = World(each(1, 2, 3), Layout(1.6)), prospector = Prospector()
  loop {
    expect world.time < 400
    match prospector.step(world) {
      some(:scoop) => world.scoop()
      some(:new_gravel) => break
      none => world.step(Hands { pointer: prospector.pointer })
    }
  }

  expect world.search.is_found()
  expect world.sediment.gravel.load() < 1100
  expect world.sediment.gravel.count_in_pan(:gold) > 240
}

// Pours without swirling, so that the ring is found and then goes over the lip.
fn carelessly_emptied() -> World {
  var world = World(1, Layout(1.6))
  while world.search.ring != :discarded or world.pan.is_tilted() {
    expect world.time < 400
    is_pouring = world.time % 9 < 7 and world.search.ring != :discarded
    world.step(Hands { keys: if is_pouring { [:right] } else { [] } })
  }

  world
}

test "a prospector who's handed a thin pan scoops for its ring, if that's in the heap" {
  set_time_limit(300s)
  var world = carelessly_emptied(), prospector = Prospector()
  expect world.search.is_found() and world.sediment.gravel.load() < 1100
  loop {
    expect world.time < 800
    if prospector.step(world) is some(request) {
      expect request == :scoop
      break
    }

    world.step(Hands { pointer: prospector.pointer })
  }
}
