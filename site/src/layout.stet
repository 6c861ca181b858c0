// Where things stand in the window. Places are in pan radii, from where the pan rests.
import shading { Camera2d, Vec2, vec2 }

// The heap is this wide when it holds every grain.
pub const heap_radius: F32 = 0.56
pub const cutaway_size = vec2(1.18, 0.6)
pub const rim_radius: F32 = 1.07

// The least gap between those and a panel.
const margin: F32 = 0.03

pub data Layout { camera: Camera2d, heap: Vec2, cutaway: Vec2 }

// A rectangle in the window, which runs from (0, 0) to (1, 1).
pub data Area { top_left: Vec2 = Vec2.zero(), size: Vec2 = vec2(1, 1) }

// `aspect` is the window's width over its height, and `clearing` is the part of it that no panel
// covers.
pub fn Layout.new(aspect: F32, clearing: Area = Area {}) -> Layout {
  preferred = preferred_layout(aspect)
  Layout { ..preferred, camera: preferred.camera_fitting(clearing) }
}

// The heap is beside the pan in a wide window, and below it in a tall one.
fn preferred_layout(aspect: F32) -> Layout {
  if aspect >= 1 {
    Layout {
      camera: camera_around(vec2(0.16, 0.06), vec2(4.4, 2.65), aspect),
      heap: vec2(1.76, 0.3),
      cutaway: vec2(1.72, -0.93),
    }
  } else {
    Layout {
      camera: camera_around(vec2(0, 0.5), vec2(2.4, 5.0), aspect),
      heap: vec2(0.6, 1.62),
      cutaway: vec2(-0.57, 1.72),
    }
  }
}

// The closest view that shows all of a rectangle.
fn camera_around(center: Vec2, least: Vec2, aspect: F32) -> Camera2d {
  size = vec2(aspect, 1) * max(least.y, least.x / aspect)
  Camera2d { top_left: center - size / 2, size }
}

// Shrinks and moves the scene just enough to bring the resting pan, the slice and a full heap
// inside the clearing.
fn Layout.camera_fitting(self, clearing: Area) -> Camera2d {
  (rim, corner) = (vec2(rim_radius, rim_radius), cutaway_size / 2)
  first = (rim * -1).min(@heap - heap_radius).min(@cutaway - corner) - margin
  last = rim.max(@heap + heap_radius).max(@cutaway + corner) + margin
  zoom_out = max(((last - first) / (@camera.size * clearing.size)).max_abs_component(), 1)
  size = @camera.size * zoom_out

  // The camera's corner has to lie between these.
  least = last - (clearing.top_left + clearing.size) * size
  most = first - clearing.top_left * size
  Camera2d { top_left: (@camera.top_left * zoom_out).max(least).min(most), size }
}

// The place under a point of the window, which runs from (0, 0) to (1, 1).
pub fn Layout.place_at(self, uv: Vec2) -> Vec2 { @camera.top_left + uv * @camera.size }

// The reverse of `place_at`.
pub fn Layout.window_point(self, at: Vec2) -> Vec2 { (at - @camera.top_left) / @camera.size }

// The river runs from the pan toward the heap.
pub fn Layout.downstream(self) -> Vec2 { @heap.normalize_or_zero() }
