// Where each grain appears. By the rules a grain jumps from one place to the next, and its track
// glides after it, on the GPU. Nothing here changes where a grain really is.
import gpu
import math { tau }
import shading { Rgb, Vec2, direction, exp, mix, noise, random, sqrt, srgb, vec2 }
import ../dish
import ../grain { Grain, Mineral }
import ../layout { heap_radius }
import ../stack { capacity }
import ../world { World }
import ./census { Census }
import ./pose { Pose }

const sunward = vec2(-0.63, -0.78)
const sunward_side: dish.Side = 4

// A grain that's spilling or adrift already belongs to the heap, and one that's airborne to the
// pan.
pub type Stage = in_pan | spilling | adrift | on_heap | airborne

// `seen` is a place in the scene. While the grain is in the pan, `at` is its place there. `light`
// is about 1.0 for a grain that lies in the open, and `cover` is how many grains lie over it.
// `scatter` is the grain's own fixed point of the unit disk, which keeps grains from lining up.
pub data Track {
  mineral: Mineral,
  scatter: Vec2,
  stage: Stage = :on_heap,
  seen: Vec2 = Vec2.zero(),
  at: Vec2 = Vec2.zero(),
  velocity: Vec2 = Vec2.zero(),
  light: F32 = 1.0,
  cover: F32 = 0.0,
}

// What a track needs to know about a cell. `sunward` is the neighbor that may shade it.
data Site { at: Vec2, floor: F32, sunward: u32 }

// `all` has a track for each grain, by its id. `stone_color` is that of the ring's gem.
pub type Tracks {
  pub readonly all: gpu.Buffer<Track>,
  pub readonly stone_color: Rgb,
  sites: gpu.Buffer<Site>,
}

pub fn Tracks.new(world: World) -> Tracks {
  var sites = List<Site>()
  for index, cell in world.sediment.cells {
    sites.push(Site {
      at: cell.at,
      floor: cell.floor,
      sunward: u32(cell.neighbors[sunward_side] else index),
    })
  }

  var tracks = Tracks {
    all: gpu.Buffer.of(world.sediment.gravel.placed.map(track_for)),
    stone_color: srgb(world.keepsake.color),
    sites: gpu.Buffer.of(sites),
  }

  // This is long enough for every grain to reach its place.
  tracks.follow(world, Census(world.sediment.gravel), 10)
  tracks
}

fn track_for(grain: Grain) -> Track {
  scatter = direction(random(grain.id * 2) * tau) * sqrt(random(grain.id * 2 + 1))
  Track { mineral: grain.mineral, scatter }
}

pub fn Tracks.follow(edit self, world: World, census: Census, seconds: F32) {
  (slots, heights) = (gpu.Buffer.of(census.slots), gpu.Buffer.of(census.heights))
  (pan_slots, grain_count) = (u32(census.heights.size * capacity), F32(census.slots.size))
  (pose, slosh) = (Pose(world.pan), world.pan.slosh * world.pan.shaking)
  (heap, heap_size) = (world.layout.heap, F32(world.sediment.gravel.heap.size))
  @all.each((id, edit track) => {
    slot = slots.items()[id]
    if slot >= pan_slots {
      beneath = F32(slot - pan_slots)
      track.cover = (heap_size - 1 - beneath) / (40 + heap_size * 0.05)
      track.follow_heap(heap, beneath / grain_count, pose.center, seconds)
    } else {
      (site, height) = (@sites.items()[slot / capacity], F32(heights.items()[slot / capacity]))
      track.cover = height - 1 - F32(slot % capacity)
      rise = site.floor
        - @sites.items()[site.sunward].floor
        + (height - F32(heights.items()[site.sunward])) * dish.grain_height

      // The top of a shaken load rocks with the water.
      rocked = site.at + slosh * ((1 - site.at.length_squared()) * 1.2 / (1 + track.cover * 0.5))
      track.follow_pan(rocked, light_on(track.cover, rise), pose, seconds)
    }
  })
}

// A grain is darker for each one that covers it, and brighter if its stack rises above the one on
// its sunward side.
fn light_on(cover: F32, rise: F32) -> F32 { (1 + rise * 5).clamp(0.7, 1.2) / (1 + cover * 0.28) }

fn Track.follow_pan(edit self, cell_center: Vec2, light: F32, pose: Pose, seconds: F32) {
  goal = cell_center * 0.98 + @scatter * (dish.cell_width * 0.55)
  if @stage != :in_pan { return @fly(goal, pose, seconds) }

  ease = 1 - exp(seconds * -9)
  @at = @at.mix(goal, ease)
  @seen = pose.project(@at)
  @light = mix(@light, light, ease)
}

fn Track.fly(edit self, goal: Vec2, pose: Pose, seconds: F32) {
  gap = pose.project(goal) - @seen
  stride = (1.1 + gap.length() * 1.6 + @scatter.x * 0.5) * seconds
  @seen += gap.normalize_or_zero() * min(stride, gap.length())
  @stage = if stride < gap.length() { :airborne } else { :in_pan }
  @at = goal
}

// A grain lands somewhere on the cone that's made by the share of the gravel beneath it. A few roll
// on past its foot.
fn Track.follow_heap(edit self, heap: Vec2, share_beneath: F32, pan_center: Vec2, seconds: F32) {
  roll = 0.7 + noise(@scatter * 2.5) * 0.12 + @scatter.length().powi(150) * 0.18
  goal = heap + @scatter * (heap_radius * sqrt(share_beneath * 0.95 + 0.04) * roll)
  if @stage == :on_heap { @seen = goal } else { @drift(goal, pan_center, seconds) }

  @light = 0.72 + @scatter.dot(sunward) / (@scatter.length() + 0.1) * 0.56
}

// The grain is thrown clear of the lip, and then an eddy bears it to the sandbar.
fn Track.drift(edit self, goal: Vec2, pan_center: Vec2, seconds: F32) {
  if @stage is :in_pan | :airborne {
    (@stage, @velocity) = (:spilling, @at * 1.1 + @scatter * 0.25)
  }

  outward = @seen - pan_center
  if outward.length() > 1.08 { @stage = :adrift }

  gap = goal - @seen
  heading = if @stage == :spilling { outward } else { gap }
  wanted = heading.normalize_or_zero() * min(gap.length() * 3 + 0.1, 0.9)
  @velocity = @velocity.mix(wanted, min(seconds * (1.5 + 1 / (gap.length() + 0.02)), 1))
  @seen += @velocity * seconds
  if gap.length() < 0.015 { @stage = :on_heap }
}
