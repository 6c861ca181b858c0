import ../hands { Hands, Key }
import ../layout { Layout }
import ../world { play }

// Plays at ten frames a second, with the tracks following each.
fn follow_play(edit world: World, edit tracks: Tracks, seconds: Int, keys: [Key] = []) {
  for _ in 0..seconds * 10 {
    play(edit world, 100ms, keys)
    tracks.follow(world, Census(world.sediment.gravel), 0.1)
  }
}

test "scooped grains fly to the pan, and all of them land" {
  var world = World(1, Layout(1.6))
  var tracks = Tracks(world)
  follow_play(edit world, edit tracks, 1)
  expect tracks.all.read().any(track => track.stage == :airborne)
  follow_play(edit world, edit tracks, 3)
  expect tracks.all.read().all(track => track.stage == :in_pan)
}

test "whichever way it's poured, each grain ends up shown where the rules have it" {
  var world = World(1, Layout(each(0.5, 1.6)))
  var tracks = Tracks(world)
  follow_play(edit world, edit tracks, 6, [each(:left, :right)])
  follow_play(edit world, edit tracks, 8)
  (gravel, shown) = (world.sediment.gravel, tracks.all.read())
  expect gravel.heap.size > 300
  for grain in gravel.heap {
    expect shown[grain.id].stage == :on_heap
    expect (shown[grain.id].seen - world.layout.heap).length() < heap_radius
  }

  for cell, stack in gravel.stacks {
    at = world.sediment.cells[cell].at
    expect stack.grains.all(grain => (shown[grain.id].seen - at).length() < dish.cell_width * 2)
  }
}

test "grains that are poured away from the heap don't come back across the top of the pan" {
  var world = World(1, Layout(1.6))
  var tracks = Tracks(world)
  follow_play(edit world, edit tracks, 6, [:left])
  expect world.sediment.gravel.heap.size > 300
  expect tracks.all.read().count(track => track.stage == :spilling and track.seen.x > -0.5) == 0
}

test "however it's poured, a discard that has left the pan's floor never comes back above it" {
  set_time_limit(300s)
  var world = World(1, Layout(each(0.5, 1.6)))
  var tracks = Tracks(world), gone = Set<Int>()
  hands = Hands { pointer: direction(F32(each(0..6)) * tau / 6) * 1.3 }
  steps_per_frame = each(1, 6)

  // The pour is let go partway, so that the pan swings back while grains are leaving it.
  for frame in 0..300 / steps_per_frame {
    is_pouring = frame * steps_per_frame < 240
    for _ in 0..steps_per_frame {
      world.step(if is_pouring { hands } else { Hands {} })
    }

    tracks.follow(world, Census(world.sediment.gravel), F32(steps_per_frame) / 60)
    for id, track in tracks.all.read() {
      if track.stage != :spilling {
        _ = gone.swap_remove(id)
      } else if (track.seen - world.pan.offset).length() > dish.floor_radius {
        gone.add(id)
      } else {
        expect not gone.has(id)
      }
    }
  }

  expect world.sediment.gravel.heap.size > 100
}
