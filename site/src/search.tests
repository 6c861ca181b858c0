import ./deposit
import ./dish
import ./grain { Grain }

test "the ring is buried in a fresh load" {
  seed = each(0..8)
  var sediment = Sediment(deposit.lay_down(seed), seed)
  for _ in 0..10_000 { sediment.scoop_grain() }
  expect look_for_ring(sediment) == :buried
}

test "a ring is discarded while it's on the heap, and clear in an empty pan" {
  var sediment = Sediment([Grain { id: 0, mineral: :ring }], 1)
  expect look_for_ring(sediment) == :discarded
  sediment.scoop_grain()
  expect look_for_ring(sediment) == :clear
}

test "glimpses don't add up to a find, and a find isn't undone" {
  var search = Search()
  for ring in [Whereabouts.clear, :buried, :clear, :discarded, :clear] { search.step(ring, 2) }
  expect not search.is_found()
  search.step(:clear, 2)
  search.step(:buried, 2)
  expect search.found_for == some(2.0)
}

test "the ring is found once it has lain clear for two and a half seconds" {
  var search = Search()
  for _ in 0..19 { search.step(:clear, 0.125) }
  expect not search.is_found()
  search.step(:clear, 0.125)
  expect search.is_found()
}

// How many grains lie higher than the ring, in its cell and in those that touch it. This goes by
// where the cells are, and not by their lists of neighbors.
fn grains_over_ring(sediment: Sediment) -> Int? {
  stacks = sediment.gravel.stacks
  home = try stacks.find_where(stack => stack.grains.any(grain => grain.mineral == :ring))
  ring_level = try stacks[home].grains.find_where(grain => grain.mineral == :ring)
  var count = 0
  for index, cell in sediment.cells {
    if (cell.at - sediment.cells[home].at).length() > dish.cell_width * 1.1 { continue }
    for level in 0..stacks[index].height() {
      if level > ring_level { count += 1 }
    }
  }

  count
}

test "as gravel is heaped on it, the ring lies clear under three grains and is buried by four" {
  // The ring lands either on the floor or on other grains.
  ring_id = each(999, 500)
  grains =
    List.filled_by(1000, id => Grain { id, mineral: if id == ring_id { :ring } else { :quartz } })
  var covers = Set<Int>()
  for seed in 0..6 {
    var sediment = Sediment(grains, seed)
    while not sediment.gravel.heap.is_empty() {
      sediment.scoop_grain()
      if grains_over_ring(sediment) is some(cover) {
        expect look_for_ring(sediment) == if cover <= 3 { :clear } else { :buried }
        covers.add(cover)
      } else {
        expect look_for_ring(sediment) == :discarded
      }
    }
  }

  expect covers.has(3) and covers.has(4)
}
