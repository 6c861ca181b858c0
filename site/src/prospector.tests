import ./hands { Hands }
import ./layout { Layout }
import ./world { pour_out_ring }

// Returns what the prospector asks for. A scoop is granted, and new gravel is left to the caller.
pub fn work_one_step(edit prospector: Prospector, edit world: World) -> Request? {
  request = prospector.step(world)
  match request {
    some(:scoop) => world.scoop()
    some(:new_gravel) => {}
    none => world.step(Hands { pointer: prospector.pointer })
  }

  request
}

test "the prospector finds the ring, keeps most of the gold and then asks for new gravel" {
  set_time_limit(300s)
  var world = World(each(1, 2, 3), Layout(1.6)), prospector = Prospector()
  while work_one_step(edit prospector, edit world) != some(:new_gravel) { expect world.time < 400 }

  expect world.search.is_found()
  expect world.sediment.gravel.load() < 1100
  expect world.sediment.gravel.count_in_pan(:gold) > 240
}

test "a prospector who's handed a thin pan scoops for its ring, if that's in the heap" {
  set_time_limit(300s)
  var world = World(1, Layout(1.6)), prospector = Prospector()
  pour_out_ring(edit world)
  while world.pan.is_tilted() {
    expect world.time < 400
    world.step(Hands {})
  }

  expect world.search.is_found() and world.sediment.gravel.load() < 1100
  loop {
    expect world.time < 800
    if work_one_step(edit prospector, edit world) is some(request) {
      expect request == :scoop
      break
    }
  }
}
