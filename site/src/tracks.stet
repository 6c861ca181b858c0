// Where each grain appears. By the rules a grain jumps from one place to the next, and its track
// glides after it. Nothing here changes where a grain really is.
import math { tau }
import shading { Vec2, direction, exp, mix, random, sqrt, vec2 }
import ./dish
import ./layout { Layout, heap_radius }
import ./pose { Pose }
import ./sediment { Sediment }

// A grain that's adrift already belongs to the heap, and one that's airborne to the pan.
pub type Stage = in_pan | adrift | on_heap | airborne

// `seen` is a place in the scene. While the grain is in the pan, `at` is its place there. `light`
// is about 1.0 for a grain that lies in the open.
pub data Track {
  stage: Stage = :on_heap,
  seen: Vec2 = Vec2.zero(),
  at: Vec2 = Vec2.zero(),
  velocity: Vec2 = Vec2.zero(),
  light: F32 = 1.0,
  scatter: Vec2,
}

const sunward = vec2(-0.63, -0.78)
const sunward_side: dish.Side = 4

// A track for each grain, by its id. Each has its own fixed point of the unit disk, which keeps
// grains from lining up.
pub fn new(count: Size) -> List<Track> {
  List.filled_by(count, id => Track {
    scatter: direction(random(id * 2) * tau) * sqrt(random(id * 2 + 1)),
  })
}

pub fn follow_pan(edit tracks: [Track], sediment: Sediment, pose: Pose, seconds: F32) {
  ease = 1 - exp(seconds * -9)
  for cell, stack in sediment.gravel.stacks {
    if stack.grains.is_empty() { continue }
    daylight = daylight_on(sediment, cell)
    for level, grain in stack.grains {
      edit track = tracks[grain.id]
      goal = sediment.cells[cell].at * 0.98 + track.scatter * (dish.cell_width * 0.55)
      if track.stage == :in_pan {
        track.slide(goal, pose, ease)
      } else {
        track.fly(goal, pose, seconds)
      }

      cover = if track.stage == :in_pan { stack.height() - 1 - level } else { 0 }
      track.light = mix(track.light, daylight / (1 + F32(cover) * 0.28), ease)
    }
  }
}

// A stack is brighter if it stands above its neighbor on the sunward side.
fn daylight_on(sediment: Sediment, cell: Size) -> F32 {
  neighbor = sediment.cells[cell].neighbors[sunward_side] else return 0.7
  (1 + (sediment.surface(cell) - sediment.surface(neighbor)) * 5).clamp(0.6, 1.2)
}

fn Track.slide(edit self, goal: Vec2, pose: Pose, ease: F32) {
  @at = @at.mix(goal, ease)
  @seen = pose.project(@at, dish.floor_height(@at.length()))
}

fn Track.fly(edit self, goal: Vec2, pose: Pose, seconds: F32) {
  gap = pose.project(goal, dish.floor_height(goal.length())) - @seen
  stride = (1.1 + gap.length() * 1.6 + @scatter.x * 0.5) * seconds
  @seen += gap.normalize_or_zero() * min(stride, gap.length())
  @stage = if stride < gap.length() { :airborne } else { :in_pan }
  @at = goal
}

// Each grain lands somewhere on the cone that the grains before it have made.
pub fn follow_heap(edit tracks: [Track], sediment: Sediment, layout: Layout, seconds: F32) {
  for position, grain in sediment.gravel.heap {
    radius = heap_radius * sqrt(F32(position) / F32(tracks.size) * 0.93 + 0.03)
    edit track = tracks[grain.id]
    goal = layout.heap + track.scatter * radius
    if track.stage == :on_heap { track.seen = goal } else { track.drift(goal, seconds) }

    track.light = 0.8 + track.scatter.dot(sunward) / (track.scatter.length() + 0.2) * 0.42
  }
}

// The grain is thrown clear of the lip, and then an eddy bears it to the sandbar.
fn Track.drift(edit self, goal: Vec2, seconds: F32) {
  if @stage != :adrift { (@stage, @velocity) = (:adrift, @at * 0.9 + @scatter * 0.25) }

  gap = goal - @seen
  wanted = gap.normalize_or_zero() * min(gap.length() * 3 + 0.1, 0.9)
  @velocity = @velocity.mix(wanted, min(seconds * (1.5 + 1 / (gap.length() + 0.02)), 1))
  @seen += @velocity * seconds
  if gap.length() < 0.015 { @stage = :on_heap }
}
