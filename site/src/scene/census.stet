// Where every grain is, in three flat lists that are cheap to send to the GPU on each frame.
import ../gravel { Gravel }
import ../stack { capacity }

// `order` has the grains' ids from the lowest to the highest, which is how they're drawn. `heights`
// has the height of each cell's stack. `slots` has each grain's slot, by its id: the pan has
// `capacity` slots for each cell in turn, and those of the heap come after them.
pub data Census { order: List<u32>, slots: List<u32>, heights: List<u32> }

pub fn Census.new(gravel: Gravel) -> Census {
  var order = List<u32>(), slots = List.filled(gravel.placed.size, u32(0))
  for position, grain in gravel.heap {
    order.push(u32(grain.id))
    slots[grain.id] = u32(gravel.stacks.size * capacity + position)
  }

  var levels = List.filled(capacity, List<u32>())
  for cell, stack in gravel.stacks {
    for level, grain in stack.grains {
      levels[level].push(u32(grain.id))
      slots[grain.id] = u32(cell * capacity + level)
    }
  }

  for ids in levels { order.extend(ids) }

  Census { order, slots, heights: gravel.stacks.map(stack => u32(stack.height())) }
}
