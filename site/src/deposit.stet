// The gravel that a stretch of river holds. This is the only place where grains are made.
import random
import ./grain { Grain, Mineral }

pub const grain_count = 14_000
pub const gold_count = 300

// The ring is among the first grains to be scooped, so that the rest bury it.
pub const ring_id = grain_count - 1

const black_sand_count = 1400
const garnet_count = 600
const slate_count = 3000
const quartz_count = grain_count - 1 - gold_count - black_sand_count - garnet_count - slate_count

// What every deposit has. A grain's id is its position, so no two grains are the same. The numbers
// are written out, so that a slip in a constant is noticed.
pub spec fn is_whole(grains: [Grain]) -> Bool {
  grains.size == 14_000
    and grains.count(grain => grain.mineral == :gold) == 300
    and grains.count(grain => grain.mineral == :ring) == 1
    and every id in 0..grains.size {
      grains[id].id == id and (grains[id].mineral == :ring) == (id == ring_id)
    }
}

pub fn lay_down(seed: Int) -> List<Grain> {
  claim is_whole(result)

  var minerals = List.filled(gold_count, Mineral.gold)
    + List.filled(black_sand_count, Mineral.black_sand)
    + List.filled(garnet_count, Mineral.garnet)
    + List.filled(slate_count, Mineral.slate)
    + List.filled(quartz_count, Mineral.quartz)
  prove minerals.count_of(:gold) == gold_count
  var dice = random.new(seed)
  dice.shuffle(edit minerals)
  minerals.push(:ring)
  numbered(minerals)
}

fn numbered(minerals: [Mineral]) -> List<Grain> {
  claim result.size == minerals.size
  claim every id in 0..result.size { result[id].id == id and result[id].mineral == minerals[id] }
  claim result.count(grain => grain.mineral == :gold) == minerals.count_of(:gold)
  claim result.count(grain => grain.mineral == :ring) == minerals.count_of(:ring)

  var grains = List<Grain>()
  for id, mineral in minerals { grains.push(Grain { id, mineral }) }

  grains
}
