import shading { vec2 }
import ./hands { Key }

test "the same time gives the same gravel, at any frame rate" {
  var slow = Game(1, Layout(1.6)), fast = Game(1, Layout(1.6))
  input = Input { is_watching: true, layout: Layout(1.6) }
  for _ in 0..60 { slow.advance(input, 1.0 / 30.0) }
  for _ in 0..288 { fast.advance(input, 1.0 / 144.0) }
  expect slow.world.pan.shaking > 0.5
  (first, second) = (slow.world.sediment.gravel, fast.world.sediment.gravel)
  expect first.stacks == second.stacks
    and first.heap == second.heap
    and first.placed == second.placed
}

test "new gravel has other grains, and another ring" {
  var game = Game(1, Layout(1.6))
  first = World(1, Layout(1.6))
  game.advance(Input { requests: [:new_gravel], layout: Layout(1.6) }, 0)
  expect game.world.keepsake != first.keepsake
  expect game.world.sediment.gravel.placed != first.sediment.gravel.placed
}

test "a scoop sets a prospector who had finished back to work" {
  set_time_limit(300s)
  var game = Game(1, Layout(1.6))
  watching = Input { is_watching: true, layout: Layout(1.6) }
  while game.world.time < 1 or game.world.pan.shaking > 0.001 {
    expect game.world.time < 400
    game.advance(watching, 0.1)
  }

  expect game.world.sediment.gravel.load() < 1100
  game.advance(Input { ..watching, requests: [:scoop] }, 15)
  expect game.world.seed == 1
}

// The pointer's place is in twentieths of the pan's radius, and the page limits a frame to 100 ms.
data Gesture {
  pointer: (i8, i8)?,
  keys: List<Key>,
  request: Request?,
  is_watching: Bool,
  window: (u8, u8),
  frame_ms: FrameMs,
}

type FrameMs = Int where 0 <= it <= 100
type Gestures = List<Gesture> where it.size <= 8

test "however it's handled, the pan stays in reach and each grain is in one place" (
  seed: i32,
  gestures: Gestures,
) {
  set_time_limit(300s)
  var game = Game(seed, Layout(1.6))
  for gesture in gestures {
    pointer = gesture.pointer.map(((x, y)) => vec2(F32(x), F32(y)) / 20)
    input = Input {
      hands: Hands { pointer, keys: gesture.keys },
      is_watching: gesture.is_watching,
      layout: Layout((F32(gesture.window.0) + 1) / (F32(gesture.window.1) + 1)),
    }

    if gesture.request is some(request) { game.advance(Input { ..input, requests: [request] }, 0) }
    for _ in 0..10 {
      game.advance(input, F32(gesture.frame_ms) / 1000)
      pan = game.world.pan
      expect pan.offset.length() < 0.35 and pan.tilt.length() < 1.001 and pan.slosh.length() < 1
      expect 0 <= pan.water <= 1 and 0 <= pan.shaking <= 1 and 0 <= pan.pouring <= 1
      expect pan.spin.abs() <= 1
    }
  }

  gravel = game.world.sediment.gravel
  found = gravel.stacks.flat_map(stack => stack.grains) + gravel.heap
  expect found.sorted_by(grain => grain.id) == gravel.placed
}
