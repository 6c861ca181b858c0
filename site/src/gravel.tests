type Cell = Int where 0 <= it <= 2
type Level = Int where 0 <= it <= 13

type Move =
  | loosen(Cell)
  | pack(Cell)
  | sink(Cell, Level)
  | carry(Cell)
  | discard(Cell)
  | scoop(Cell)

fn heap_of(minerals: [Mineral]) -> Gravel {
  Gravel(List.filled_by(minerals.size, id => Grain { id, mineral: minerals[id] }), 3)
}

test "water takes the top grain, even if that's the gold" {
  var gravel = heap_of([:gold, :quartz])
  for _ in 0..2 { gravel.scoop(0) }
  gravel.discard(0)
  expect (gravel.count_in_pan(:gold), gravel.count_in_heap(:gold)) == (0, 1)
  expect (gravel.count_in_pan(:quartz), gravel.count_in_heap(:quartz)) == (1, 0)
}

test "gold that has sunk is safe from the water" {
  var gravel = heap_of([:gold, :quartz])
  for _ in 0..2 { gravel.scoop(0) }
  gravel.sink(0, 1)
  gravel.discard(0)
  expect (gravel.count_in_pan(:gold), gravel.count_in_heap(:quartz)) == (1, 1)
}

test "a full stack takes no more, and the grain stays where it was" {
  var gravel = heap_of(List.filled(20, Mineral.quartz))
  for _ in 0..15 { gravel.scoop(0) }
  gravel.scoop(1)
  gravel.carry(1, 0)
  expect gravel.stacks.map(stack => stack.height()) == [12, 1, 0]
  expect gravel.heap.size == 7
}

test "after any moves, each grain is in exactly one place" (
  minerals: List<Mineral>,
  moves: List<Move>,
) {
  var gravel = heap_of(minerals)
  for move in moves {
    match move {
      :loosen(cell) => gravel.loosen(cell)
      :pack(cell) => gravel.pack(cell)
      :sink(cell, level) => gravel.sink(cell, level)
      :carry(cell) => gravel.carry(cell, (cell + 1) % 3)
      :discard(cell) => gravel.discard(cell)
      :scoop(cell) => gravel.scoop(cell)
    }
  }

  found = gravel.stacks.flat_map(stack => stack.grains) + gravel.heap
  expect found.sorted_by(grain => grain.id) == heap_of(minerals).placed
}
