// Random numbers that a seed repeats. The gravel needs thousands at each step, so these come from a
// 32-bit hash, which is cheap in a browser.
import shading

pub type Dice { count: u32 }

pub fn Dice.new(seed: Int) -> Dice { Dice { count: u32.wrap(seed) *% 2_654_435_761 } }

// At least 0.0, and less than 1.0.
pub fn Dice.fraction(edit self) -> F32 {
  @count = @count +% 1
  shading.random(@count)
}

pub fn Dice.chance(edit self, probability: F32) -> Bool { @fraction() < probability }

pub fn Dice.below(edit self, limit: Size) -> Size {
  require limit > 0

  (@fraction() * F32(limit)).floor().to_int_clamped(0, limit - 1)
}
