// What the page says about the world: a few counts, and what to try next.
import ./keepsake { Keepsake }
import ./lot { Lot, can_weigh }
import ./world { World }

// With fewer grains than this in the pan, the heavy ones can be fanned out.
const thin_load = 2200
const seconds_to_admire: F32 = 7.0

pub table Advice | words: Str {
  wait           | "Gravel from the river. Somewhere in it is a lost ring."
  wait_again     | "Back into the pan it goes, with whatever you missed."
  swirl          | "Drag in circles inside the pan, so that the heavy grains sink."
  tilt           | "It’s loose. Drag past the rim and hold, to pour off the top."
  pour           | "The water takes whatever is on top. Ease off if you see gold at the lip."
  refill         | "The pan is dry. Level it to take on water, and swirl again."
  fan_out        | "Mostly heavy grains now. Swirl to fan them out, and pour gently."
  rescoop        | "The ring went over the lip. Scoop the heap and pan it again."
  admire         | "There it is!"
  weigh_in       | "It’s light enough to weigh in. Or scoop the heap for what you missed."
  glean          | "A good pan. Scoop the heap for what you missed, or try new gravel."
}

// `ring` is none until it has been found.
pub data Report {
  in_pan: Int,
  in_heap: Int,
  gold_in_pan: Int,
  gold_in_heap: Int,
  ring: Keepsake?,
  can_weigh: Bool,
  advice: Advice,
}

pub fn Report.new(world: World, lot: Lot, is_watching: Bool) -> Report {
  spec heap = world.sediment.gravel.heap
  claim result.in_heap == heap.size and result.in_pan + result.in_heap == 14_000
  claim result.gold_in_heap == heap.count(grain => grain.mineral == :gold)
  claim result.gold_in_pan + result.gold_in_heap == 300
  claim result.ring == if world.search.is_found() { some(world.keepsake) } else { none }
  claim result.can_weigh == (not is_watching and world.to_scoop == 0 and result.in_pan < 2000)

  claim is_true_of_gravel(result.advice, world)
  claim if result.advice == :weigh_in { result.can_weigh }

  gravel = world.sediment.gravel
  Report {
    in_pan: gravel.load(),
    in_heap: gravel.heap.size,
    gold_in_pan: gravel.count_in_pan(:gold),
    gold_in_heap: gravel.count_in_heap(:gold),
    ring: if world.search.is_found() { world.keepsake } else { none },
    can_weigh: can_weigh(world, is_watching),
    advice: if is_watching or lot.work == :weighed {
      advice_for(world)
    } else {
      advice_toward_weighing(world)
    },
  }
}

// What each piece of advice says of the ring and the load.
spec fn is_true_of_gravel(advice: Advice, world: World) -> Bool {
  (gravel, is_found) = (world.sediment.gravel, world.search.is_found())
  is_discarded = gravel.heap.any(grain => grain.mineral == :ring)
  light = gravel.count_in_pan(:quartz) + gravel.count_in_pan(:slate)
  match advice {
    :wait => not is_found
    :wait_again => is_found
    :rescoop => is_discarded
    :admire | :weigh_in => is_found and not is_discarded
    :fan_out => light * 2 < gravel.load()
    :glean => light * 2 < gravel.load() and is_found and not is_discarded
    :swirl | :tilt | :pour | :refill => true
  }
}

// A player who hasn't weighed in is led to that once the ring is theirs, and not to new gravel.
fn advice_toward_weighing(world: World) -> Advice {
  advice = advice_for(world)
  if advice is :swirl | :tilt | :glean and world.search.is_found() and can_weigh(world, false) {
    return :weigh_in
  }

  if advice == :glean { :fan_out } else { advice }
}

pub fn advice_for(world: World) -> Advice {
  (gravel, search) = (world.sediment.gravel, world.search)
  is_fresh_find = search.found_for is some(age) and age < seconds_to_admire
  if is_fresh_find and search.ring != :discarded { return :admire }
  if world.to_scoop > 0 {
    return if search.is_found() { :wait_again } else { :wait }
  }

  if world.pan.is_tilted() {
    return if world.pan.is_dry() { :refill } else { :pour }
  }

  if search.ring == :discarded { return :rescoop }
  if gravel.load() < thin_load and gravel.is_mostly_heavy() {
    return if search.is_found() { :glean } else { :fan_out }
  }

  loose = gravel.stacks.sum(stack => stack.loose)
  if loose * 10 > gravel.load() * 7 { :tilt } else { :swirl }
}
