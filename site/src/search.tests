import ./deposit
import ./grain { Grain }

test "the ring is buried in a fresh load" {
  seed = each(0..8)
  var sediment = Sediment(deposit.lay_down(seed), seed)
  for _ in 0..10_000 { sediment.scoop_grain() }
  expect look_for_ring(sediment) == :buried
}

test "a ring is discarded while it's on the heap, and clear in an empty pan" {
  var sediment = Sediment([Grain { id: 0, mineral: :ring }], 1)
  expect look_for_ring(sediment) == :discarded
  sediment.scoop_grain()
  expect look_for_ring(sediment) == :clear
}

test "glimpses don't add up to a find, and a find isn't undone" {
  var search = Search()
  for ring in [Whereabouts.clear, :buried, :clear, :discarded, :clear] { search.step(ring, 2) }
  expect not search.is_found()
  search.step(:clear, 2)
  search.step(:buried, 2)
  expect search.found_for == some(2.0)
}
