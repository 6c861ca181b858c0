import ./dish

fn World.play(edit self, seconds: Int, hands: Hands = Hands {}) {
  for _ in 0..seconds * 10 {
    for _ in 0..6 { @step(hands) }
    @glide(0.1)
  }
}

test "the opening scoop puts every grain in the pan" {
  var world = World(1, 1.6)
  world.play(1)
  expect world.tracks.any(track => track.stage == :airborne)
  world.play(3)
  expect world.sediment.gravel.heap.is_empty()
  expect world.tracks.all(track => track.stage == :in_pan)
}

test "whichever way it's poured, each grain ends up shown where the rules have it" {
  var world = World(1, each(0.5, 1.6))
  world.play(6, Hands { keys: [each(:left, :right)] })
  world.play(8)
  gravel = world.sediment.gravel
  expect gravel.heap.size > 300
  for grain in gravel.heap {
    track = world.tracks[grain.id]
    expect track.stage == :on_heap
      and (track.seen - world.layout.heap).length() < layout.heap_radius
  }

  for cell, stack in gravel.stacks {
    at = world.sediment.cells[cell].at
    expect stack.grains.all(
      grain => (world.tracks[grain.id].seen - at).length() < dish.cell_width * 2
    )
  }
}

test "a scoop brings the discards back, and one from an empty heap does nothing" {
  var world = World(1, 1.6)
  world.play(6, Hands { keys: [:up] })
  world.play(1)
  expect not world.sediment.gravel.heap.is_empty()
  world.scoop()
  world.play(2)
  expect world.sediment.gravel.heap.is_empty()
  world.scoop()
  expect world.to_scoop == 0
}
