test "the pan stays level near its middle, and tips fully toward a pointer past its rim" {
  expect Hands { pointer: vec2(0.5, 0) }.grip(0).tilt == Vec2.zero()
  expect Hands { pointer: vec2(0.5, 0) }.grip(0).offset.x > 0.05
  expect Hands { pointer: vec2(0, -2) }.grip(0).tilt == vec2(0, -1)
  expect Hands { pointer: Vec2.zero() }.grip(0) == Grip {}
}

test "a pointer far outside the window can't drag the pan away" {
  expect Hands { pointer: vec2(900, 900) }.grip(0).offset.length() < 0.31
}

test "the arrows tilt, opposite ones cancel, and the swirl key circles" {
  expect Hands { keys: [:left] }.grip(0) == Grip { tilt: vec2(-0.95, 0) }
  expect Hands { keys: [:down] }.grip(0) == Grip { tilt: vec2(0, 0.95) }
  expect Hands { keys: [:up, :down] }.grip(0) == Grip {}
  swirl = Hands { keys: [:swirl] }
  expect swirl.grip(0).offset.cross(swirl.grip(0.1).offset) > 0
}
