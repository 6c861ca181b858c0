import shading { direction, vec2 }

fn hold(edit pan: Pan, seconds: Int, grip_at: fn(F32) -> Grip) {
  for step in 0..seconds * 60 { pan.step(grip_at(F32(step) / 60), 1.0 / 60.0) }
}

test "circles spin the water the way that they turn, and spill none" {
  turn: F32 = each(1.0, -1.0)
  var pan = Pan {}
  hold(edit pan, 3, time => Grip { offset: direction(time * 8 * turn) * 0.07 })
  expect pan.spin * turn > 0.8 and pan.shaking > 0.8
  expect pan.current(vec2(0.5, 0)).y * turn > 0.3
  expect pan.water == 1
}

test "shaking from side to side doesn't spin the water, and dies away" {
  var pan = Pan {}
  hold(edit pan, 3, time => Grip { offset: vec2(sin(time * 14) * 0.07, 0) })
  expect pan.spin == 0 and pan.shaking > 0.6
  hold(edit pan, 3, _ => Grip {})
  expect pan.shaking < 0.01
}

test "a tilted pan pours from its low side until it's dry, and fills again when it's level" {
  var pan = Pan {}
  hold(edit pan, 1, _ => Grip { tilt: vec2(0, 5) })
  expect pan.tilt.length() <= 1
  expect pan.current(Vec2.zero()).y > 0.5
  expect pan.water_level(vec2(0, 1)).is_near(dish.rim_height, 0.001)
  hold(edit pan, 10, _ => Grip { tilt: vec2(0, 5) })
  expect pan.is_dry() and pan.pouring < 0.05
  hold(edit pan, 2, _ => Grip {})
  expect pan.water == 1 and pan.pouring == 0
}
