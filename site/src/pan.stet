// How the pan follows the hands that hold it, and what that does to the water inside.
import shading { Vec2, mix, saturate, sin, smoothstep, vec2 }
import ./dish

// With less tilt than this, the pan takes water from the river. With more, it pours.
const pouring_tilt: F32 = 0.25
const seconds_to_empty: F32 = 6.0
const seconds_to_fill: F32 = 1.4

// Where the hands want the pan. `tilt` points toward the low side, and at a length of 1.0 the pan
// is as steep as it goes.
pub data Grip { offset: Vec2 = Vec2.zero(), tilt: Vec2 = Vec2.zero() }

// `shaking`, `water` and `pouring` run from 0.0 to 1.0. `spin` is how fast the water circles, from
// -1.0 to 1.0, and is positive when it's clockwise. `slosh` points to where the water is piled up,
// and `lip` to the side that was last poured from.
pub data Pan {
  offset: Vec2 = Vec2.zero(),
  velocity: Vec2 = Vec2.zero(),
  tilt: Vec2 = Vec2.zero(),
  lip: Vec2 = vec2(1, 0),
  shaking: F32 = 0.0,
  water: F32 = 1.0,
  pouring: F32 = 0.0,
  spin: F32 = 0.0,
  slosh: Vec2 = Vec2.zero(),
  slosh_velocity: Vec2 = Vec2.zero(),
}

pub fn Pan.step(edit self, grip: Grip, seconds: F32) {
  acceleration = (grip.offset - @offset) * 160 - @velocity * 20
  @velocity += acceleration * seconds
  @offset += @velocity * seconds
  @tilt = @tilt.mix(grip.tilt / max(grip.tilt.length(), 1), seconds * 4)
  if @is_tilted() { @lip = @tilt.normalize_or_zero() }

  // Only a pan that moves in circles sets the water spinning.
  circling = (@velocity.cross(acceleration) * 1.5).clamp(-1, 1)
  @spin = mix(@spin, circling, seconds * 1.1)
  @shaking = mix(@shaking, saturate(@velocity.length() * 2.4), seconds * 3)

  @slosh_velocity -= (acceleration * 0.16 + @slosh * 55 + @slosh_velocity * 3) * seconds
  @slosh += @slosh_velocity * seconds
  @pour_or_fill(seconds)
}

fn Pan.pour_or_fill(edit self, seconds: F32) {
  steepness = saturate((@tilt.length() - pouring_tilt) / (1 - pouring_tilt))

  // The water leaves in waves, and runs thin before it runs out.
  wave = 0.85 + 0.15 * sin(@water * 45)
  @pouring = steepness.sqrt() * wave * smoothstep(0, 0.2, @water)
  change = if @is_tilted() { -@pouring / seconds_to_empty } else { 1 / seconds_to_fill }
  @water = saturate(@water + change * seconds)
}

pub fn Pan.is_tilted(self) -> Bool { @tilt.length() > pouring_tilt }

pub fn Pan.is_dry(self) -> Bool { @water < 0.1 }

// How the water moves at a place in the pan. A swirl sweeps the floor around and a little inward,
// as it does the leaves in a teacup. A pour gathers toward the lip, and quickens there.
pub fn Pan.current(self, at: Vec2) -> Vec2 {
  swirl = at.perpendicular() * (@spin * 1.9) - at * (@spin.abs() * 0.25)
  toward_lip = (@lip * 1.7 - at).normalize_or_zero()
  swirl + toward_lip * (@pouring * (1 + 0.5 * at.dot(@lip)))
}

// The height of the water's surface above the pan's floor. It never stands higher than the lip,
// except as it sloshes.
pub fn Pan.water_level(self, at: Vec2) -> F32 {
  lean = @tilt * mix(0.42, 0.12, @water)
  middle = min(dish.rim_height * mix(0.2, 0.8, @water), dish.rim_height - lean.length())
  middle + (lean + @slosh).dot(at)
}
