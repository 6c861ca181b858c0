import ./grain { Mineral }

fn packed_stack(minerals: [Mineral]) -> Stack {
  var stack = Stack()
  for id, mineral in minerals {
    stack.put_on_top(Grain { id, mineral })
    stack.pack()
  }

  stack
}

// The minerals from the bottom up, once `loosened` grains have had all the time they need to sort.
fn shaken(minerals: [Mineral], loosened: Int) -> List<Mineral> {
  var stack = packed_stack(minerals)
  for _ in 0..loosened { stack.loosen() }
  for _ in 0..capacity {
    for level in 0..capacity { stack.sink(level) }
  }

  stack.grains.map(grain => grain.mineral)
}

test "a loose stack sorts itself, with the densest at the bottom" {
  expect shaken([:quartz, :ring, :slate, :black_sand, :garnet, :gold], 6)
    == [:gold, :ring, :black_sand, :garnet, :slate, :quartz]
}

test "a packed stack keeps its order" {
  expect shaken([:quartz, :black_sand, :gold], 0) == [:quartz, :black_sand, :gold]
}

test "gold sinks only as far as the stack is loose" {
  expect shaken([:quartz, :slate, :quartz, :gold], 2) == [:quartz, :slate, :gold, :quartz]
}

test "an empty stack can be shaken, and has no top" {
  expect shaken([], 3).is_empty()
  var stack = Stack()
  expect stack.take_top() is none
}
