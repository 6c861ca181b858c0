// Where the parts of a moving, tilted pan appear from above.
import shading { Vec2, Vec3, cos, sin }
import ../dish
import ../pan { Pan }

const steepest_angle: F32 = 0.42

pub data Pose { center: Vec2, downhill: Vec2, angle: F32 }

pub fn Pose.new(pan: Pan) -> Pose {
  Pose {
    center: pan.offset,
    downhill: pan.tilt.normalize_or_zero(),
    angle: pan.tilt.length() * steepest_angle,
  }
}

// Where a place on the pan's surface appears.
pub fn Pose.project(self, at: Vec2) -> Vec2 {
  height = dish.floor_height(at.length())
  shift = at.dot(@downhill) * (cos(@angle) - 1) + (height - dish.rim_height) * sin(@angle)
  @center + at + @downhill * shift
}

// The place on the pan's surface that appears at `seen`. That depends on its height, which depends
// on the place, so this homes in on it.
pub fn Pose.surface_at(self, seen: Vec2) -> Vec2 {
  var at = seen - @center
  for _ in 0..5 { at += seen - @project(at) }

  at
}

// Which way a surface faces, given its slope when the pan is level.
pub fn Pose.normal(self, slope: Vec2) -> Vec3 {
  Vec3.of(@downhill * @angle - slope, 1).normalize_or_zero()
}
