import ./deposit
import ./hands { Hands, Key }

fn hold(edit world: World, seconds: Int, keys: [Key]) -> Advice {
  for _ in 0..seconds * 60 { world.step(Hands { keys }) }

  advice_for(world)
}

test "the advice follows a round of panning" {
  var world = World(1, 1.6)
  expect advice_for(world) == :wait
  expect hold(edit world, 4, []) == :swirl
  expect hold(edit world, 4, [:swirl]) == :tilt
  expect hold(edit world, 2, [:right]) == :pour
  expect hold(edit world, 8, [:right]) == :refill
  expect hold(edit world, 2, []) == :swirl
}

test "a ring that's carelessly poured out can be scooped back, with the gold that went with it" {
  set_time_limit(120s)
  var world = World(1, 1.6)
  for _ in 0..30 {
    _ = hold(edit world, 7, [:right])
    if hold(edit world, 2, []) == :rescoop { break }
  }

  lost = Report(world)
  expect lost.advice == :rescoop
  world.scoop()
  _ = hold(edit world, 3, [])
  expect world.search.ring != :discarded
  expect Report(world).in_pan == lost.in_pan + deposit.grain_count / 4
  expect Report(world).gold_in_heap < lost.gold_in_heap / 2
}
