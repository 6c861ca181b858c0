// Turns the pointer and the keys into a grip on the pan.
import shading { Vec2, direction, smoothstep, vec2 }
import ./pan { Grip }

pub type Key = left | right | up | down | swirl

// `pointer` is the place that's being pressed, and `keys` are those that are held down.
pub data Hands { pointer: Vec2? = none, keys: List<Key> = [] }

pub fn Hands.grip(self, time: F32) -> Grip {
  if @pointer is some(at) { return dragged_to(at) }

  lean = vec2(@held(:right) - @held(:left), @held(:down) - @held(:up))
  Grip { offset: swirling(time) * @held(:swirl), tilt: lean.normalize_or_zero() * 0.95 }
}

pub fn Hands.is_holding(self) -> Bool { @pointer is not none or not @keys.is_empty() }

fn Hands.held(self, key: Key) -> F32 {
  if @keys.has(key) { 1 } else { 0 }
}

// The pan follows the pointer a little way, and tips toward it once it's near the rim.
fn dragged_to(at: Vec2) -> Grip {
  Grip {
    offset: at * (0.18 / (1 + at.length() * 0.6)),
    tilt: at.normalize_or_zero() * smoothstep(0.6, 1.2, at.length()),
  }
}

// The pan's offset during a steady swirl.
pub fn swirling(time: F32) -> Vec2 { direction(time * 7) * 0.07 }
