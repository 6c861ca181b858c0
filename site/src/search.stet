// The search for the ring.
import ./sediment { Sediment }

// A glimpse isn't enough. The ring has to lie clear for this long.
const seconds_to_notice: F32 = 2.5

// The ring can still be made out under this many grains.
const most_cover = 3

pub type Whereabouts = buried | clear | discarded

// `found_for` is how many seconds ago the ring was found. Finding it doesn't take it from the pan,
// so it can be buried or poured out again.
pub type Search {
  pub readonly ring: Whereabouts = :buried,
  pub readonly found_for: F32? = none,
  clear_for: F32 = 0.0,
}

pub fn Search.new() -> Search { Search {} }

pub fn Search.step(edit self, ring: Whereabouts, seconds: F32) {
  claim @ring == ring

  // A find is never undone, and the ring is never found while it's hidden.
  claim if old @is_found() { @is_found() } else { ring == :clear or not @is_found() }

  @ring = ring
  @clear_for = if ring == :clear { @clear_for + seconds } else { 0 }
  if @found_for is some(age) {
    @found_for = age + seconds
  } else if @clear_for >= seconds_to_notice {
    @found_for = 0.0
  }
}

pub fn Search.is_found(self) -> Bool { @found_for is not none }

// The ring is wider than a cell, so grains in the stacks around it can hide it too.
pub fn look_for_ring(sediment: Sediment) -> Whereabouts {
  claim (result == :discarded) == (sediment.gravel.count_in_pan(:ring) == 0)
  claim if sediment.gravel.placed.count(grain => grain.mineral == :ring) == 1 {
    (result == :discarded) == (sediment.gravel.count_in_heap(:ring) > 0)
  }

  stacks = sediment.gravel.stacks
  for cell, stack in stacks {
    invariant stacks[..cell].sum(other => other.grains.count(grain => grain.mineral == :ring)) == 0

    level = stack.grains.find_where(grain => grain.mineral == :ring) else continue

    // This keeps the proof quick.
    prove stack.grains.count(grain => grain.mineral == :ring) > 0
    prove sediment.gravel.count_in_pan(:ring) > 0

    var cover = stack.height() - 1 - level
    for neighbor in sediment.cells[cell].neighbors {
      if neighbor is some(other) { cover += max(stacks[other].height() - 1 - level, 0) }
    }

    return if cover > most_cover { :buried } else { :clear }
  }

  :discarded
}
