import ./deposit
import ./hands { Key }
import ./prospector { Prospector, work_one_step }
import ./layout { Layout }
import ./world { panned_down_to, play }

fn advice_after(edit world: World, time: Duration, keys: [Key] = []) -> Advice {
  play(edit world, time, keys)
  advice_for(world)
}

test "the advice follows a round of panning" {
  var world = World(1, Layout(1.6))
  expect advice_for(world) == :wait
  expect advice_after(edit world, 4s) == :swirl
  expect advice_after(edit world, 4s, [:swirl]) == :tilt
  expect advice_after(edit world, 2s, [:right]) == :pour
  expect advice_after(edit world, 8s, [:right]) == :refill
  expect advice_after(edit world, 2s) == :swirl
}

test "a ring that's carelessly poured out can be scooped back, with the gold that went with it" {
  set_time_limit(120s)
  var world = World(1, Layout(1.6))
  for _ in 0..30 {
    play(edit world, 7s, [:right])
    if advice_after(edit world, 2s) == :rescoop { break }
  }

  lost = Report(world, Lot {}, false)
  expect lost.advice == :rescoop
  world.scoop()
  play(edit world, 3s)
  expect world.search.ring != :discarded
  expect Report(world, Lot {}, false).in_pan == lost.in_pan + deposit.grain_count / 4
  expect Report(world, Lot {}, false).gold_in_heap < lost.gold_in_heap / 2
}

test "the advice follows a whole deposit, and the ring is named from the moment that it's found" {
  set_time_limit(300s)
  var world = World(1, Layout(1.6)), prospector = Prospector(), heard = List<Advice>()
  while work_one_step(edit prospector, edit world) != some(:new_gravel) {
    expect world.time < 400
    report = Report(world, Lot {}, true)
    if heard.last() != report.advice { heard.push(report.advice) }
    expect (report.ring is not none) == heard.has(:admire)
    if report.advice is :fan_out | :glean {
      expect report.in_pan < 2200 and (report.advice == :glean) == heard.has(:admire)
    }
  }

  expect heard.count(advice => advice == :admire) == 1 and heard.last() == :glean
}

// Pours without ever swirling, which takes light and heavy grains alike.
fn carelessly_thinned() -> World {
  var world = World(1, Layout(1.6))
  while world.sediment.gravel.load() >= 2200 {
    expect world.time < 400
    play(edit world, 7s, [:right])
    play(edit world, 2s)
  }

  world
}

test "a thin pan that's still mostly quartz and slate is sent back to be swirled" {
  set_time_limit(120s)
  world = carelessly_thinned()
  gravel = world.sediment.gravel
  expect (gravel.count_in_pan(:quartz) + gravel.count_in_pan(:slate)) * 3 > gravel.load() * 2
  expect advice_for(world) == :swirl
}

test "a scoop doesn't speak of a lost ring once the ring has been found" {
  set_time_limit(120s)
  var world = carelessly_thinned()
  play(edit world, 8s)
  expect world.search.is_found() and world.search.ring != :discarded
  world.scoop()
  expect not advice_for(world).words.contains("lost ring")
  expect advice_for(world) == :wait_again
}

test "weighing in is advised only when it would work, the ring is found and it's still to do" {
  var world = panned_down_to(1999, 289, true)
  expect Report(world, Lot {}, false).advice == :weigh_in and Report(world, Lot {}, false).can_weigh
  expect Report(world, Lot {}, true).advice == :tilt and not Report(world, Lot {}, true).can_weigh
  expect Report(world, Lot { work: :weighed }, false).advice == :tilt
  expect Report(panned_down_to(2000, 289, true), Lot {}, false).advice == :tilt
  expect Report(panned_down_to(1999, 289, false), Lot {}, false).advice == :tilt
  world.scoop()
  expect Report(world, Lot {}, false).advice == :wait_again
}

test "a player's good pan that's just too full to weigh is sent back to be poured" {
  (full, light) =
    (panned_down_to(2000, 289, true, rest: :garnet), panned_down_to(1999, 289, true, rest: :garnet))
  expect Report(full, Lot {}, false).advice == :fan_out
    and Report(full, Lot {}, true).advice == :glean
  expect Report(light, Lot {}, false).advice == :weigh_in
  expect Report(light, Lot { work: :weighed }, false).advice == :glean
}
