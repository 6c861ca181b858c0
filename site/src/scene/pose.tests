import shading { vec2 }

test "a grain on a tilted pan appears over the enamel that it lies on" {
  pose = Pose(Pan { offset: vec2(0.1, 0), tilt: vec2(0.6, -0.8) })
  at = each(vec2(0, 0), vec2(0.55, -0.7), vec2(-0.55, 0.7))
  seen = pose.project(at)
  expect (pose.surface_at(seen) - at).length() < 0.003
}
