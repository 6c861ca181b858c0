// The world as a whole. It uses no GPU, and scene/painter.stet draws it.
import ./deposit
import ./gravel { Gravel }
import ./hands { Hands }
import ./keepsake { Keepsake }
import ./layout { Layout }
import ./pan { Pan }
import ./search { Search }
import ./sediment { Sediment }

pub const step_seconds: F32 = 1.0 / 60.0

// The clock only drives motions that repeat. It starts over each hour, since a step would be lost
// in the rounding of a much larger F32.
const clock_period: F32 = 3600

const scoopful = deposit.grain_count / 4
const scooped_per_step = 36

// What the player and the prospector can both ask for.
pub type Request = scoop | new_gravel

// `to_scoop` is how many more grains are to be thrown from the heap into the pan.
pub type World {
  pub readonly seed: Int,
  pub readonly sediment: Sediment,
  pub readonly keepsake: Keepsake,
  pub readonly search: Search = Search(),
  pub readonly pan: Pan = Pan {},
  pub readonly layout: Layout,
  pub readonly time: F32 = 0.0,
  pub readonly to_scoop: Size = 0,
}
  // Every world has all of its gold and its one ring, and Gravel accounts for where they are.
  claim deposit.is_whole(@sediment.gravel.placed)
  claim @keepsake == keepsake.hidden_in(@seed)
  // The ring is called discarded exactly when it's in the heap.
  claim (@search.ring == :discarded) == (@sediment.gravel.count_in_heap(:ring) > 0)
  claim @time >= 0
  // A scoop never waits for grains that the heap doesn't have.
  claim @to_scoop <= @sediment.gravel.heap.size
  // Nothing that's done to a world changes which grains were placed.
  claim every method {
    @seed == old @seed and @sediment.gravel.placed == old @sediment.gravel.placed
  }
  // Nor does it swap its gravel for another, or take back a move.
  claim every method {
    @sediment.gravel.history.continues(old @sediment.gravel.history)
  }
  claim every method { Gravel.new never called }

// The world opens as the last scoopful goes into the pan.
pub fn World.new(seed: Int, layout: Layout) -> World {
  claim result.seed == seed and result.sediment.gravel.placed == deposit.lay_down(seed)
  claim result.sediment.gravel.count_in_pan(:ring) == 1 and not result.search.is_found()

  var sediment = Sediment(deposit.lay_down(seed), seed)
  while sediment.gravel.heap.size > scoopful {
    invariant sediment.gravel.placed.starts_with(sediment.gravel.heap)

    sediment.scoop_grain()
  }

  prove every grain in sediment.gravel.heap { grain.mineral != :ring }
  prove sediment.gravel.count_in_heap(:ring) == 0

  World { seed, sediment, keepsake: keepsake.hidden_in(seed), layout, to_scoop: scoopful }
}

pub fn World.resize(edit self, layout: Layout) {
  claim identical(self, World { ..old self, layout: @layout })

  @layout = layout
}

// Starts to throw a scoopful from the top of the heap into the pan.
pub fn World.scoop(edit self) {
  claim identical(self, World { ..old self, to_scoop: @to_scoop })
  claim @to_scoop
    == min(old @to_scoop + @sediment.gravel.placed.size / 4, @sediment.gravel.heap.size)

  @to_scoop = min(@to_scoop + scoopful, @sediment.gravel.heap.size)
}

// How many grains are in the heap to stay. A scoop that's under way doesn't hide a new one.
pub fn World.discards(self) -> Int { @sediment.gravel.heap.size - @to_scoop }

pub fn World.step(edit self, hands: Hands) {
  spec heap = old @sediment.gravel.heap
  spec unasked = heap.size - old @to_scoop

  // The heap loses only what a scoop has asked for, from its top, and gains only what's discarded.
  claim @to_scoop <= old @to_scoop
    and @sediment.gravel.heap.starts_with(heap[..unasked + @to_scoop])
  claim @sediment.gravel.heap.size == unasked + @to_scoop + Gravel.discard.calls.size

  // A find is never undone, and the ring is found only while it's in the pan.
  claim if old @search.is_found() {
    @search.is_found()
  } else {
    @search.ring == :clear or not @search.is_found()
  }

  // However old the world is, its clock keeps time to within 2%, apart from starting over.
  claim 0.01634 < @time - old @time < 0.017 or (@time == 0 and old @time >= 3600)

  @time = if @time < clock_period { @time + step_seconds } else { 0 }
  @pan.step(hands.grip(@time), step_seconds)
  throw_grains(edit @sediment, edit @to_scoop)
  @sediment.step(@pan)
  @search.step(search.look_for_ring(@sediment), step_seconds)
}

// A grain that's aimed at a full stack stays on the heap, and doesn't count as thrown.
fn throw_grains(edit sediment: Sediment, edit to_scoop: Size) {
  claim sediment.gravel.placed == old sediment.gravel.placed
  claim (old sediment.gravel.heap).starts_with(sediment.gravel.heap)
  claim old to_scoop - to_scoop == old sediment.gravel.heap.size - sediment.gravel.heap.size

  before = sediment.gravel.heap.size
  for _ in 0..min(to_scoop, scooped_per_step) { sediment.scoop_grain() }

  to_scoop -= before - sediment.gravel.heap.size
}
