// What has been done with one lot of gravel since it came, and the weighing of it.
import ./weighing { Weighing, target_load }
import ./world { World }

const steps_per_second = 60

// `unweighed` means that the player has held the pan or scooped, and hasn't weighed in since.
pub type Work = untouched | unweighed | weighed

// Time is counted in steps, since the world's own clock is rounded and starts over each hour.
// `is_helped` means that a grain has gone over the lip while the prospector had the pan.
pub data Lot { steps: Size = 0, is_helped: Bool = false, work: Work = :untouched }

// `is_watching` is whether the prospector has the pan.
pub fn can_weigh(world: World, is_watching: Bool) -> Bool {
  spec grains = world.sediment.gravel.stacks.sum(stack => stack.grains.size)
  claim result == (not is_watching and world.to_scoop == 0 and grains < 2000)

  not is_watching and world.to_scoop == 0 and world.sediment.gravel.load() < target_load
}

// Whether a weighing says exactly what's in the pan, going by the stacks themselves.
pub spec fn Lot.is_told_by(self, weighing: Weighing, world: World) -> Bool {
  stacks = world.sediment.gravel.stacks
  rings = stacks.sum(stack => stack.grains.count(grain => grain.mineral == :ring))
  weighing.gold == stacks.sum(stack => stack.grains.count(grain => grain.mineral == :gold))
    and weighing.grains == stacks.sum(stack => stack.grains.size)
    and weighing.ring
      == (if world.search.is_found() and rings > 0 { some(world.keepsake) } else { none })
    and weighing.seconds * 60 <= @steps < (weighing.seconds + 1) * 60
    and weighing.is_helped == @is_helped
}

pub fn Lot.weigh(self, world: World) -> Weighing {
  require world.sediment.gravel.load() < target_load
  claim @is_told_by(result, world)

  gravel = world.sediment.gravel
  has_ring = world.search.is_found() and gravel.count_in_pan(:ring) > 0
  Weighing {
    gold: gravel.count_in_pan(:gold),
    grains: gravel.load(),
    ring: if has_ring { world.keepsake } else { none },
    seconds: @steps / steps_per_second,
    is_helped: @is_helped,
  }
}
