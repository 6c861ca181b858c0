import ./world { panned_down_to, pour_out_ring }

test "a pan can be weighed under 2,000 grains, by the player, between scoops" {
  expect not can_weigh(panned_down_to(2000, 289, true), false)
  var world = panned_down_to(1999, 289, true)
  expect can_weigh(world, false) and not can_weigh(world, true)
  world.scoop()
  expect not can_weigh(world, false)
}

test "a weighing has the pan's counts, a ring that's buried again, and the time rounded down" {
  world = panned_down_to(1999, 289, true)
  expect world.search.ring == :buried

  // That's 127.9 seconds.
  expect Lot { steps: 7674 }.weigh(world)
    == Weighing { gold: 289, grains: 1999, ring: :ruby, seconds: 127, is_helped: false }
}

test "a ring that was never found isn't weighed in" {
  world = panned_down_to(1999, 289, false)
  expect world.sediment.gravel.count_in_pan(:ring) == 1 and Lot {}.weigh(world).ring is none
}

test "a ring that was found and then poured out isn't weighed in" {
  var world = panned_down_to(400, 289, true)
  pour_out_ring(edit world)
  expect world.search.is_found() and Lot {}.weigh(world).ring is none
}
