// The world as a whole. It uses no GPU, and scene/painter.stet draws it.
import ./hands { Hands }
import ./layout { Layout }
import ./pan { Pan }

pub const step_seconds: F32 = 1.0 / 60.0

pub type World {
  pub readonly pan: Pan = Pan {},
  pub readonly layout: Layout = Layout(1.6),
  pub readonly time: F32 = 0.0,
}

pub fn World.new() -> World { World {} }

// `aspect` is the window's width over its height.
pub fn World.resize(edit self, aspect: F32) { @layout = Layout(aspect) }

pub fn World.step(edit self, hands: Hands) {
  @time += step_seconds
  @pan.step(hands.grip(@time), step_seconds)
}
