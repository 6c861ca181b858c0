// The four ways in which a grain may move. This is only for proofs, and none of it is built.
import ./grain { Grain }
import ./stack { Stack }

// Where every grain is at one moment.
pub spec data Piles { stacks: List<Stack>, heap: List<Grain> }

// Each names the cells that it changes.
pub spec type Move = shake(Int) | carry(Int, Int) | discard(Int) | scoop(Int)

pub spec data Change { move: Move, before: Piles, after: Piles }

// How the grains got from `first` to `now`: by the four moves, with nothing left out between them.
pub spec data History { first: Piles, changes: List<Change>, now: Piles }

pub spec fn History.is_sound(self) -> Bool {
  identical(@now, @piles_after(@changes.size)) and every k in 0..@changes.size {
    @changes[k].is_its_move() and identical(@changes[k].before, @piles_after(k))
  }
}

spec fn History.piles_after(self, count: Int) -> Piles {
  require 0 <= count <= @changes.size

  if count == 0 { @first } else { @changes[count - 1].after }
}

pub spec fn History.then(self, move: Move, after: Piles) -> History {
  History { first: @first, changes: @changes + [Change { move, before: @now, after }], now: after }
}

// Whether nothing has been taken back or rewritten since `earlier`.
pub spec fn History.continues(self, earlier: History) -> Bool {
  identical(@first, earlier.first)
    and earlier.changes.size <= @changes.size
    and every k in 0..earlier.changes.size { identical(@changes[k], earlier.changes[k]) }
}

// Whether the change is just the move that it says, and leaves everything else where it was.
pub spec fn Change.is_its_move(self) -> Bool {
  (was, now) = (@before, @after)
  match @move {
    :shake(cell) => @is_only_at(cell, cell)
      and now.heap == was.heap
      and only_loose_grains_sink(was.stacks[cell], now.stacks[cell])
    :carry(from, to) =>
      @is_only_at(from, to) and now.heap == was.heap and top_moves(@grains_in(from), @grains_in(to))
    :discard(from) => @is_only_at(from, from) and top_moves(@grains_in(from), (was.heap, now.heap))
    :scoop(to) => @is_only_at(to, to) and top_moves((was.heap, now.heap), @grains_in(to))
  }
}

spec fn Change.is_only_at(self, first: Int, second: Int) -> Bool {
  size = @before.stacks.size
  @after.stacks.size == size
    and 0 <= first < size
    and 0 <= second < size
    and every cell in 0..size {
      cell == first or cell == second or identical(@after.stacks[cell], @before.stacks[cell])
    }
}

spec fn Change.grains_in(self, cell: Int) -> ([Grain], [Grain]) {
  require 0 <= cell < @before.stacks.size, cell < @after.stacks.size

  (@before.stacks[cell].grains, @after.stacks[cell].grains)
}

// Either no grain moves, or a loose one trades places with a lighter, loose one beneath it.
spec fn only_loose_grains_sink(was: Stack, now: Stack) -> Bool {
  grains = was.grains
  now.grains == grains or any level in grains.size - was.loose + 1..grains.size {
    grains[level].mineral.density > grains[level - 1].mineral.density
      and now.grains
        == grains[..level - 1] + [grains[level], grains[level - 1]] + grains[level + 1..]
  }
}

// Each pair is a pile before the move, and the same pile after it.
spec fn top_moves(from: ([Grain], [Grain]), to: ([Grain], [Grain])) -> Bool {
  from.0.last() is some(top) and from.1 + [top] == from.0 and to.1 == to.0 + [top]
}
