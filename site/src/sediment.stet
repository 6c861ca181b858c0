// Decides which grains loosen, sink and wash away. Nothing here knows about crescents. They form
// because the water can push a light grain farther up the pan's wall than a heavy one.
import shading { Vec2, mix, saturate, smoothstep }
import ./dice { Dice }
import ./dish { Cell }
import ./grain { Grain, Mineral }
import ./gravel { Gravel }
import ./moves { Move }
import ./pan { Pan }

// Cells are visited at random, since any fixed order would favor one direction.
const visits_per_step = 3000

pub type Sediment { pub readonly gravel: Gravel, pub readonly cells: List<Cell>, dice: Dice }
  claim identical(@cells, dish.cells()) and @gravel.stacks.size == @cells.size
  claim every pub method { @gravel.placed == old @gravel.placed }
  claim every pub method { @gravel.history.continues(old @gravel.history) }
  // Water carries a grain only to a neighboring cell, and discards one only at the lip.
  claim every change in @gravel.history.changes { is_within_reach(change.move, @cells) }
  claim every pub method {
    before Gravel.carry(_, from, to) {
      from < old @cells.size and old @cells[from].neighbors.has(some(to))
    }
  }
  claim every pub method {
    before Gravel.discard(_, from) {
      from < old @cells.size and old @cells[from].neighbors.has(none)
    }
  }

spec fn is_within_reach(move: Move, cells: [Cell]) -> Bool {
  match move {
    :carry(from, to) =>
      0 <= from < cells.size and 0 <= to < cells.size and cells[from].neighbors.has(some(to))
    :discard(from) => 0 <= from < cells.size and cells[from].neighbors.has(none)
    :shake(_) | :scoop(_) => true
  }
}

pub fn Sediment.new(grains: [Grain], seed: Int) -> Sediment {
  cells = dish.cells()
  Sediment { gravel: Gravel(grains, cells.size), cells, dice: Dice(seed) }
}

// How readily the water moves a grain, compared with quartz.
table mobility(mineral: Mineral) -> F32 {
  :quartz     => 1.0
  :slate      => 0.95
  :garnet     => 0.8
  :black_sand => 0.7
  :ring       => 0.52
  :gold       => 0.55
}

pub fn Sediment.step(edit self, pan: Pan) {
  // The heap grows only by what goes over the lip, and water never takes from it.
  claim @gravel.heap.starts_with(old @gravel.heap)
  claim @gravel.heap.size == old @gravel.heap.size + Gravel.discard.calls.size

  for _ in 0..visits_per_step {
    cell = @dice.below(@cells.size)
    top = @gravel.stacks[cell].grains.last() else continue
    if @dice.chance(0.25) { @shake(cell, pan) } else { @wash(cell, top.mineral, pan) }
  }
}

// Shaking loosens wet gravel from the top down, and stillness packs it again from the bottom up.
fn Sediment.shake(edit self, cell: Size, pan: Pan) {
  if @dice.chance(pan.shaking * pan.water * 0.6) {
    @gravel.loosen(cell)
    @gravel.sink(cell, @dice.below(@gravel.stacks[cell].height()))
  } else if @dice.chance(0.25) {
    @gravel.pack(cell)
  }
}

// Tries the top grain against one side of its cell. It crosses if the current and the slope
// together overcome its friction.
fn Sediment.wash(edit self, from: Size, mineral: Mineral, pan: Pan) {
  current = pan.current(@cells[from].at)
  side = @pick_side(current)
  (heading, neighbor) = (dish.heading(side), @cells[from].neighbors[side])

  // Beyond the lip, the wall is taken to go on rising, so that a grain has to be pushed over it.
  beyond = if neighbor is some(to) { @surface(to) } else { @cells[from].floor + 0.05 }
  drop = @surface(from) - dish.grain_height - beyond
  slope = drop / dish.cell_width + pan.tilt.dot(heading) * 0.7
  drag = current.dot(heading) * mobility(mineral) * 1.6
  friction: F32 = if @gravel.stacks[from].loose > 0 { 0.35 - pan.shaking * 0.15 } else { 0.5 }
  if not @dice.chance((drag + slope - friction) * mobility(mineral) * 0.7) { return }

  if neighbor is some(to) { @gravel.carry(from, to) } else { @gravel.discard(from) }
}

// The stronger the current, the likelier a side that's downstream.
fn Sediment.pick_side(edit self, current: Vec2) -> dish.Side {
  side = @dice.below(6)
  if @dice.chance(-current.dot(dish.heading(side)) * 1.5) { (side + 3) % 6 } else { side }
}

// The height of the top of a cell's stack.
pub fn Sediment.surface(self, cell: Size) -> F32 {
  @cells[cell].floor + F32(@gravel.stacks[cell].height()) * dish.grain_height
}

// The average place of the grains in the pan.
pub fn Sediment.load_center(self) -> Vec2 {
  var total = Vec2.zero()
  for index, cell in @cells { total += cell.at * F32(@gravel.stacks[index].height()) }

  total / F32(max(@gravel.load(), 1))
}

// Drops the heap's top grain into the pan. The load spreads out from the middle as it grows, and
// each grain rolls to the lower of two places.
pub fn Sediment.scoop_grain(edit self) {
  claim (old @gravel.heap).starts_with(@gravel.heap)
  claim @gravel.heap.size >= old @gravel.heap.size - 1

  covered = min(150 + @gravel.load() / 4, @cells.size * 3 / 4)
  (first, second) = (@dice.below(covered), @dice.below(covered))
  @gravel.scoop(if @surface(first) < @surface(second) { first } else { second })
}
