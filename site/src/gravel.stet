// All of the world's grains, and where each one is. Whatever moves a grain has to add that move to
// the history, so the rules here hold however the pan is handled.
import ./grain { Grain, Mineral }
import ./moves { History, Piles }
import ./stack { Stack }

// `stacks` has a stack for each cell of the pan. `heap` runs from the bottom up. `placed` records
// the grains that there were at the start, and `history` each move since, which only proofs keep.
// It's unique, so nobody can put an earlier copy back.
pub unique type Gravel {
  pub readonly stacks: List<Stack>,
  pub readonly heap: List<Grain>,
  pub readonly placed: List<Grain>,
  pub readonly history: ProofOnly<History>,
}
  // Every grain that was placed is in the pan or the heap, and no grain is ever made or doubled.
  claim every grain: Grain {
    @stacks.sum(stack => stack.grains.count_of(grain)) + @heap.count_of(grain)
      == @placed.count_of(grain)
  }
  claim @stacks.sum(stack => stack.grains.size) + @heap.size == @placed.size
  // So there's always as much gold, and as many rings, as there were at the start.
  claim every mineral: Mineral {
    @stacks.sum(stack => count_in(stack.grains, mineral)) + count_in(@heap, mineral)
      == count_in(@placed, mineral)
  }
  // The grains got from the heap to where they are by the four moves, whatever code moved them.
  claim @history.is_sound() and identical(@history.now, Piles { stacks: @stacks, heap: @heap })
  claim @history.first.heap == @placed
  // A method makes at most one of them.
  claim every method {
    @history.continues(old @history) and @history.changes.size <= old @history.changes.size + 1
  }

// The grains begin in the heap, ready to be scooped.
pub fn Gravel.new(placed: [Grain], cell_count: Size) -> Gravel {
  claim result.placed == placed and result.heap == placed
  claim result.stacks.size == cell_count

  stacks = List.filled(cell_count, Stack())
  spec first = Piles { stacks, heap: placed }
  spec history = History { first, changes: [], now: first }
  Gravel { stacks, heap: placed, placed, history: proof_only(history) }
}

spec fn differs_only_at(after: Gravel, before: Gravel, first: Int, second: Int) -> Bool {
  after.placed == before.placed
    and after.stacks.size == before.stacks.size
    and every cell in 0..after.stacks.size {
      cell == first or cell == second or identical(after.stacks[cell], before.stacks[cell])
    }
}

// ## Shaking

pub fn Gravel.loosen(edit self, cell: Size) {
  require cell < @stacks.size
  claim @stacks[cell].grains == old @stacks[cell].grains
  claim @stacks[cell].loose == min(old @stacks[cell].loose + 1, @stacks[cell].grains.size)
  claim differs_only_at(self, old self, cell, cell) and @heap == old @heap

  @stacks[cell].loosen()
  @history = proof_only(@history.then(:shake(cell), Piles { stacks: @stacks, heap: @heap }))
}

pub fn Gravel.pack(edit self, cell: Size) {
  require cell < @stacks.size
  claim @stacks[cell].grains == old @stacks[cell].grains
  claim @stacks[cell].loose == max(old @stacks[cell].loose - 1, 0)
  claim differs_only_at(self, old self, cell, cell) and @heap == old @heap

  @stacks[cell].pack()
  @history = proof_only(@history.then(:shake(cell), Piles { stacks: @stacks, heap: @heap }))
}

pub fn Gravel.sink(edit self, cell: Size, level: Size) {
  require cell < @stacks.size
  spec before = old @stacks[cell].grains
  spec packed = before.size - old @stacks[cell].loose
  spec may_sink = packed < level < before.size
    and before[level].mineral.density > before[level - 1].mineral.density

  // A grain moves only if it's loose, and then only to trade places with a loose neighbor so that
  // the denser of the two is lower.
  claim @stacks[cell].grains.size == before.size
  claim every k in 0..before.size {
    if @stacks[cell].grains[k] != before[k] { may_sink and (k == level or k == level - 1) }
  }

  // And if it may, it does.
  claim if may_sink { @stacks[cell].grains[level - 1] == before[level] }

  claim @stacks[cell].loose == old @stacks[cell].loose
  claim differs_only_at(self, old self, cell, cell) and @heap == old @heap

  @stacks[cell].sink(level)
  @history = proof_only(@history.then(:shake(cell), Piles { stacks: @stacks, heap: @heap }))
}

// ## Washing

// Water carries the top grain of one stack to the top of another, if that has room.
pub fn Gravel.carry(edit self, from: Size, to: Size) {
  require from < @stacks.size, to < @stacks.size, from != to
  spec source = old @stacks[from].grains
  spec target = old @stacks[to].grains

  claim if source.last() is some(top) and target.size < stack.capacity {
    @stacks[from].grains + [top] == source and @stacks[to].grains == target + [top]
  } else {
    @stacks[from].grains == source and @stacks[to].grains == target
  }

  claim differs_only_at(self, old self, from, to) and @heap == old @heap

  if @stacks[to].is_full() { return }
  top = @stacks[from].take_top() else return
  @stacks[to].put_on_top(top)
  @history = proof_only(@history.then(:carry(from, to), Piles { stacks: @stacks, heap: @heap }))
}

// Water carries the top grain of a stack over the lip, and onto the heap.
pub fn Gravel.discard(edit self, from: Size) {
  require from < @stacks.size
  spec source = old @stacks[from].grains

  claim if source.last() is some(top) {
    @stacks[from].grains + [top] == source and @heap == old @heap + [top]
  } else {
    @stacks[from].grains == source and @heap == old @heap
  }

  claim differs_only_at(self, old self, from, from)

  top = @stacks[from].take_top() else return
  @heap.push(top)
  @history = proof_only(@history.then(:discard(from), Piles { stacks: @stacks, heap: @heap }))
}

// ## Scooping

// Moves the heap's top grain to the top of a stack, if that has room.
pub fn Gravel.scoop(edit self, to: Size) {
  require to < @stacks.size
  spec target = old @stacks[to].grains

  claim if (old @heap).last() is some(top) and target.size < stack.capacity {
    @heap + [top] == old @heap and @stacks[to].grains == target + [top]
  } else {
    @heap == old @heap and @stacks[to].grains == target
  }

  claim differs_only_at(self, old self, to, to)

  if @stacks[to].is_full() { return }
  top = @heap.pop() else return
  @stacks[to].put_on_top(top)
  @history = proof_only(@history.then(:scoop(to), Piles { stacks: @stacks, heap: @heap }))
}

// ## Counting

// How many grains are in the pan.
pub fn Gravel.load(self) -> Int {
  claim result == @stacks.sum(stack => stack.grains.size)

  @placed.size - @heap.size
}

pub fn Gravel.count_in_pan(self, mineral: Mineral) -> Int {
  claim result == @stacks.sum(stack => stack.grains.count(grain => grain.mineral == mineral))
  claim result + @count_in_heap(mineral) == @placed.count(grain => grain.mineral == mineral)

  @stacks.sum(stack => count_in(stack.grains, mineral))
}

pub fn Gravel.count_in_heap(self, mineral: Mineral) -> Int { count_in(@heap, mineral) }

// A thin load needn't be, since a pour with no swirl takes light and heavy grains alike.
pub fn Gravel.is_mostly_heavy(self) -> Bool {
  (@count_in_pan(:quartz) + @count_in_pan(:slate)) * 2 < @load()
}

fn count_in(grains: [Grain], mineral: Mineral) -> Int {
  grains.count(grain => grain.mineral == mineral)
}
