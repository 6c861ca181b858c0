import ../grain { Grain }

test "a census lists the heap and then the pan, each from the bottom up" {
  var gravel = Gravel(List.filled_by(5, id => Grain { id, mineral: :quartz }), 2)
  for cell in [0, 0, 1] { gravel.scoop(cell) }
  expect Census(gravel)
    == Census { order: [0, 1, 4, 2, 3], slots: [24, 25, 12, 1, 0], heights: [2, 1] }
}

type Cell = Int where 0 <= it <= 2

test "a census has every grain once, in the slot where it lies" (scoops: List<Cell>) {
  var gravel = Gravel(List.filled_by(40, id => Grain { id, mineral: :quartz }), 4)

  // The last cell is always full.
  for _ in 0..capacity { gravel.scoop(3) }
  for cell in scoops { gravel.scoop(cell) }

  census = Census(gravel)
  expect census.order.sorted() == List.filled_by(40, id => u32(id))
  for id, slot in census.slots {
    (cell, level) = (Int(slot) / capacity, Int(slot) % capacity)
    grain = if cell < 4 {
      gravel.stacks[cell].grains[level]
    } else {
      gravel.heap[slot - 4 * capacity]
    }

    expect grain.id == id
  }
}
