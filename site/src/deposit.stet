// The gravel that a stretch of river holds. This is the only place where grains are made.
import random
import ./grain { Grain, Mineral }

pub const grain_count = 14_000
pub const gold_count = 300

// The ring is among the first grains to be scooped, so that the rest bury it.
pub const ring_id = grain_count - 1

// Each mineral's share of the grains, before they're shuffled.
table mineral_for(rank: Int) -> Mineral {
  0..=299     => :gold
  300..=1699  => :black_sand
  1700..=2299 => :garnet
  2300..=5299 => :slate
  else        => :quartz
}

// A grain's id is its position in the result.
pub fn lay_down(seed: Int) -> List<Grain> {
  claim result.size == grain_count
  claim every id in 0..grain_count { result[id].id == id }
  claim every id in 0..grain_count { (result[id].mineral == :ring) == (id == ring_id) }

  var minerals = List.filled_by(grain_count - 1, rank => mineral_for(rank))
  var dice = random.new(seed)
  dice.shuffle(edit minerals)
  minerals.push(:ring)
  List.filled_by(grain_count, id => Grain { id, mineral: minerals[id] })
}
