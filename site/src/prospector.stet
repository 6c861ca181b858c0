// An old hand, who pans while the player watches. They have only what the player has: a pointer,
// and the same two buttons.
import shading { Vec2, direction, sin }
import ./world { Request, World, step_seconds }

const seconds_to_swirl: F32 = 5.0
const seconds_to_admire: F32 = 9.0

// The prospector isn't content until the pan is down to this many grains.
const clean_load = 1100

type Stroke = swirl | pour | admire

pub type Prospector {
  pub readonly pointer: Vec2 = Vec2.zero(),
  stroke: Stroke = :swirl,
  elapsed: F32 = 0.0,
}

pub fn Prospector.new() -> Prospector {
  claim result.stroke == :swirl

  Prospector {}
}

pub fn Prospector.step(edit self, world: World) -> Request? {
  spec gravel = world.sediment.gravel

  // They throw the gravel out only after admiring a clean pan whose ring has been found, and scoop
  // only for a ring that's in the heap.
  claim if result == some(:new_gravel) { old @stroke == :admire }
  claim if @stroke == :admire and old @stroke != :admire {
    world.search.is_found() and gravel.load() < 1100
  }

  claim if result == some(:scoop) { gravel.count_in_heap(:ring) > 0 }

  // Whatever has happened since they stopped, they never give up on a ring that's lost, or on a pan
  // that's mostly light grains.
  claim if result == some(:new_gravel) {
    world.search.is_found() and gravel.count_in_heap(:ring) == 0 and gravel.load() < 1100
  }

  claim if result == some(:new_gravel) {
    (gravel.count_in_pan(:quartz) + gravel.count_in_pan(:slate)) * 2 < gravel.load()
  }

  @elapsed += step_seconds
  @pointer = @pointer.mix(@aim(world), step_seconds * 8)
  match @stroke {
    :swirl if @elapsed > seconds_to_swirl => @begin(if is_done(world) { :admire } else { :pour })
    :pour if world.pan.water < 0.15 => {
      @begin(:swirl)
      if world.search.ring == :discarded { return :scoop }
    }
    :admire if @elapsed > seconds_to_admire => {
      @begin(:swirl)
      if is_done(world) { return :new_gravel }
    }
    else => {}
  }

  none
}

fn is_done(world: World) -> Bool {
  world.search.is_found()
    and world.search.ring != :discarded
    and world.sediment.gravel.load() < clean_load
    and world.sediment.gravel.is_mostly_heavy()
}

fn Prospector.begin(edit self, stroke: Stroke) { (@stroke, @elapsed) = (stroke, 0) }

fn Prospector.aim(self, world: World) -> Vec2 {
  match @stroke {
    :swirl => direction(@elapsed * 6.5) * 0.6
    :pour => world.layout.downstream().rotate(direction(sin(@elapsed * 1.3) * 0.15)) * 1.2
    :admire => Vec2.zero()
  }
}
