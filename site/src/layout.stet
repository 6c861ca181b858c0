// Where things stand in the window. Places are in pan radii, from where the pan rests.
import shading { Camera2d, Vec2, vec2 }

// The heap is this wide when it holds every grain.
pub const heap_radius: F32 = 0.56
pub const cutaway_size = vec2(1.18, 0.6)

pub data Layout { camera: Camera2d, heap: Vec2, cutaway: Vec2 }

// `aspect` is the window's width over its height. The heap is beside the pan in a wide window, and
// below it in a tall one.
pub fn Layout.new(aspect: F32) -> Layout {
  if aspect >= 1 {
    Layout {
      camera: camera_around(vec2(0.16, 0.06), vec2(4.4, 2.65), aspect),
      heap: vec2(1.76, 0.3),
      cutaway: vec2(1.72, -0.93),
    }
  } else {
    Layout {
      camera: camera_around(vec2(0, 0.5), vec2(2.4, 5.0), aspect),
      heap: vec2(0.6, 1.62),
      cutaway: vec2(-0.57, 1.72),
    }
  }
}

// The closest view that shows all of a rectangle.
fn camera_around(center: Vec2, least: Vec2, aspect: F32) -> Camera2d {
  size = vec2(aspect, 1) * max(least.y, least.x / aspect)
  Camera2d { top_left: center - size / 2, size }
}

// The place under a point of the window, which runs from (0, 0) to (1, 1).
pub fn Layout.place_at(self, uv: Vec2) -> Vec2 { @camera.top_left + uv * @camera.size }

// The reverse of `place_at`.
pub fn Layout.window_point(self, at: Vec2) -> Vec2 { (at - @camera.top_left) / @camera.size }

// The river runs from the pan toward the heap.
pub fn Layout.downstream(self) -> Vec2 { @heap.normalize_or_zero() }
