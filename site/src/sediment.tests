import math { tau }
import shading { direction, vec2 }
import ./deposit
import ./pan { Grip }

data Bench { sediment: Sediment, pan: Pan = Pan {} }

fn loaded() -> Bench {
  var sediment = Sediment(deposit.lay_down(1), 1)
  while not sediment.gravel.heap.is_empty() { sediment.scoop_grain() }

  Bench { sediment }
}

fn Bench.hold(edit self, seconds: Int, grip_at: fn(F32) -> Grip) {
  for step in 0..seconds * 60 {
    @pan.step(grip_at(F32(step) / 60), 1.0 / 60.0)
    @sediment.step(@pan)
  }
}

fn Bench.rest(edit self, seconds: Int) { @hold(seconds, _ => Grip {}) }

fn Bench.swirl(edit self, seconds: Int) {
  @hold(seconds, time => Grip { offset: direction(time * 8) * 0.07 })
}

fn Bench.pour(edit self, seconds: Int, tilt: F32) {
  @hold(seconds, _ => Grip { tilt: vec2(tilt, 0) })
}

fn Bench.in_pan(self) -> Int { deposit.grain_count - @sediment.gravel.heap.size }

fn Bench.count_on_floor(self, mineral: Mineral) -> Int {
  @sediment.gravel.stacks.count(stack => stack.grains.first()?.mineral == mineral)
}

// How far toward the right-hand lip a mineral's grains lie, on average.
fn Bench.mean_x(self, mineral: Mineral) -> F32 {
  var total: F32 = 0
  for cell, stack in @sediment.gravel.stacks {
    total += @sediment.cells[cell].at.x * F32(stack.grains.count(grain => grain.mineral == mineral))
  }

  total / F32(@sediment.gravel.count_in_pan(mineral))
}

test "gravel in a still pan comes to rest, and stays as it is" {
  var bench = loaded()
  bench.rest(30)
  before = bench.sediment.gravel.stacks.map(stack => stack.grains)
  bench.rest(2)
  expect bench.sediment.gravel.stacks.map(stack => stack.grains) == before
  expect bench.sediment.gravel.stacks.all(stack => stack.loose == 0)
}

test "swirling takes most of the gold to the floor, and spills nothing" {
  var bench = loaded()
  bench.rest(5)
  expect bench.count_on_floor(:gold) < 90
  bench.swirl(8)
  expect bench.count_on_floor(:gold) > 200
  expect bench.in_pan() == deposit.grain_count
}

test "pouring leaves gold behind black sand, and black sand behind quartz" {
  var bench = loaded()
  for _ in 0..3 {
    bench.swirl(4)
    bench.pour(6, 1.0)
  }

  expect bench.mean_x(:gold) < bench.mean_x(:black_sand) < bench.mean_x(:quartz)
}

test "whichever way the pan is tipped, the load slides that way and only a little spills at once" {
  downhill = direction(F32(each(0..8)) * tau / 8)
  var bench = loaded()
  bench.hold(6, _ => Grip { tilt: downhill })
  expect bench.sediment.load_center().dot(downhill) > 0.1
  expect bench.sediment.load_center().cross(downhill).abs() < 0.05
  expect 300 < bench.sediment.gravel.heap.size < 3000
}

test "a steeper pour washes out more" {
  var gentle = loaded(), steep = loaded()
  gentle.pour(6, 0.7)
  steep.pour(6, 1.0)
  expect steep.in_pan() < gentle.in_pan() < deposit.grain_count
}

fn gold_lost(swirls: Bool) -> Int {
  var bench = loaded()
  while bench.in_pan() > 2500 {
    if swirls { bench.swirl(5) } else { bench.rest(2) }
    while bench.in_pan() > 2500 and not bench.pan.is_dry() { bench.pour(1, 1.0) }
  }

  bench.sediment.gravel.count_in_heap(:gold)
}

test "swirling between pours saves more than half of the gold that would be lost" {
  set_time_limit(120s)
  expect gold_lost(true) * 2 < gold_lost(false)
}
