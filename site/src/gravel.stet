// All of the world's grains, and where each one is. Other modules can move a grain only through
// these methods, so the rules here hold however the pan is handled.
import ./grain { Grain, Mineral }
import ./stack { Stack }

// `stacks` has a stack for each cell of the pan. `heap` runs from the bottom up. `placed` records
// the grains that there were at the start. It's unique, so nobody can put an earlier copy back.
pub unique type Gravel {
  pub readonly stacks: List<Stack>,
  pub readonly heap: List<Grain>,
  pub readonly placed: List<Grain>,
}
  // Every grain that was placed is in the pan or the heap, and no grain is ever made or doubled.
  claim every grain: Grain {
    @stacks.sum(stack => stack.grains.count_of(grain)) + @heap.count_of(grain)
      == @placed.count_of(grain)
  }
  claim @stacks.sum(stack => stack.grains.size) + @heap.size == @placed.size
  // So there's always as much gold, and as many rings, as there were at the start.
  claim every mineral: Mineral {
    @stacks.sum(stack => count_in(stack.grains, mineral)) + count_in(@heap, mineral)
      == count_in(@placed, mineral)
  }
  // A method that's added later has to be one of the spec's moves too.
  claim every method { is_one_move(self, old self) }

// The grains begin in the heap, ready to be scooped.
pub fn Gravel.new(placed: [Grain], cell_count: Size) -> Gravel {
  claim result.placed == placed and result.heap == placed
  claim result.stacks.size == cell_count

  Gravel { stacks: List.filled(cell_count, Stack()), heap: placed, placed }
}

spec fn differs_only_at(after: Gravel, before: Gravel, first: Int, second: Int) -> Bool {
  after.placed == before.placed
    and after.stacks.size == before.stacks.size
    and every cell in 0..after.stacks.size {
      cell == first or cell == second or identical(after.stacks[cell], before.stacks[cell])
    }
}

// The spec allows these four moves, and each leaves everything else where it was.
spec fn is_one_move(after: Gravel, before: Gravel) -> Bool {
  after.stacks.size == before.stacks.size and any cell in 0..before.stacks.size {
    (was, now) = (before.stacks[cell], after.stacks[cell])
    is_alone = differs_only_at(after, before, cell, cell)
    is_shaken = is_alone and after.heap == before.heap and only_loose_grains_sink(was, now)
    is_discarded = is_alone and top_moves((was.grains, now.grains), (before.heap, after.heap))
    is_scooped = is_alone and top_moves((before.heap, after.heap), (was.grains, now.grains))
    is_carried = after.heap == before.heap and any other in 0..before.stacks.size {
      target = (before.stacks[other].grains, after.stacks[other].grains)
      differs_only_at(after, before, cell, other) and top_moves((was.grains, now.grains), target)
    }

    is_shaken or is_discarded or is_scooped or is_carried
  }
}

// Either no grain moves, or a loose one trades places with a lighter, loose one beneath it.
spec fn only_loose_grains_sink(was: Stack, now: Stack) -> Bool {
  grains = was.grains
  now.grains == grains or any level in grains.size - was.loose + 1..grains.size {
    grains[level].mineral.density > grains[level - 1].mineral.density
      and now.grains
        == grains[..level - 1] + [grains[level], grains[level - 1]] + grains[level + 1..]
  }
}

// Each pair is a pile before the move, and the same pile after it.
spec fn top_moves(from: ([Grain], [Grain]), to: ([Grain], [Grain])) -> Bool {
  from.0.last() is some(top) and from.1 + [top] == from.0 and to.1 == to.0 + [top]
}

// ## Shaking

pub fn Gravel.loosen(edit self, cell: Size) {
  require cell < @stacks.size
  claim @stacks[cell].grains == old @stacks[cell].grains
  claim @stacks[cell].loose == min(old @stacks[cell].loose + 1, @stacks[cell].grains.size)
  claim differs_only_at(self, old self, cell, cell) and @heap == old @heap

  @stacks[cell].loosen()
}

pub fn Gravel.pack(edit self, cell: Size) {
  require cell < @stacks.size
  claim @stacks[cell].grains == old @stacks[cell].grains
  claim @stacks[cell].loose == max(old @stacks[cell].loose - 1, 0)
  claim differs_only_at(self, old self, cell, cell) and @heap == old @heap

  @stacks[cell].pack()
}

pub fn Gravel.sink(edit self, cell: Size, level: Size) {
  require cell < @stacks.size
  spec before = old @stacks[cell].grains
  spec packed = before.size - old @stacks[cell].loose
  spec may_sink = packed < level < before.size
    and before[level].mineral.density > before[level - 1].mineral.density

  // A grain moves only if it's loose, and then only to trade places with a loose neighbor so that
  // the denser of the two is lower.
  claim @stacks[cell].grains.size == before.size
  claim every k in 0..before.size {
    if @stacks[cell].grains[k] != before[k] { may_sink and (k == level or k == level - 1) }
  }

  // And if it may, it does.
  claim if may_sink { @stacks[cell].grains[level - 1] == before[level] }

  claim @stacks[cell].loose == old @stacks[cell].loose
  claim differs_only_at(self, old self, cell, cell) and @heap == old @heap

  @stacks[cell].sink(level)
}

// ## Washing

// Water carries the top grain of one stack to the top of another, if that has room.
pub fn Gravel.carry(edit self, from: Size, to: Size) {
  require from < @stacks.size, to < @stacks.size, from != to
  spec source = old @stacks[from].grains
  spec target = old @stacks[to].grains

  claim if source.last() is some(top) and target.size < stack.capacity {
    @stacks[from].grains + [top] == source and @stacks[to].grains == target + [top]
  } else {
    @stacks[from].grains == source and @stacks[to].grains == target
  }

  claim differs_only_at(self, old self, from, to) and @heap == old @heap

  if @stacks[to].is_full() { return }
  top = @stacks[from].take_top() else return
  @stacks[to].put_on_top(top)
}

// Water carries the top grain of a stack over the lip, and onto the heap.
pub fn Gravel.discard(edit self, from: Size) {
  require from < @stacks.size
  spec source = old @stacks[from].grains

  claim if source.last() is some(top) {
    @stacks[from].grains + [top] == source and @heap == old @heap + [top]
  } else {
    @stacks[from].grains == source and @heap == old @heap
  }

  claim differs_only_at(self, old self, from, from)

  top = @stacks[from].take_top() else return
  @heap.push(top)
}

// ## Scooping

// Moves the heap's top grain to the top of a stack, if that has room.
pub fn Gravel.scoop(edit self, to: Size) {
  require to < @stacks.size
  spec target = old @stacks[to].grains

  claim if (old @heap).last() is some(top) and target.size < stack.capacity {
    @heap + [top] == old @heap and @stacks[to].grains == target + [top]
  } else {
    @heap == old @heap and @stacks[to].grains == target
  }

  claim differs_only_at(self, old self, to, to)

  if @stacks[to].is_full() { return }
  top = @heap.pop() else return
  @stacks[to].put_on_top(top)
}

// ## Counting

// How many grains are in the pan.
pub fn Gravel.load(self) -> Int {
  claim result == @stacks.sum(stack => stack.grains.size)

  @placed.size - @heap.size
}

pub fn Gravel.count_in_pan(self, mineral: Mineral) -> Int {
  claim result + @count_in_heap(mineral) == @placed.count(grain => grain.mineral == mineral)

  @stacks.sum(stack => count_in(stack.grains, mineral))
}

pub fn Gravel.count_in_heap(self, mineral: Mineral) -> Int { count_in(@heap, mineral) }

// A thin load needn't be, since a pour with no swirl takes light and heavy grains alike.
pub fn Gravel.is_mostly_heavy(self) -> Bool {
  (@count_in_pan(:quartz) + @count_in_pan(:slate)) * 2 < @load()
}

fn count_in(grains: [Grain], mineral: Mineral) -> Int {
  grains.count(grain => grain.mineral == mineral)
}
