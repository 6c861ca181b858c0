import shading { vec2 }
import ./hands { Key }
import ./logbook { Entry, Logbook }
import ./weighing { Weighing }
import ./world { panned_down_to }

const idle = Input { layout: Layout(1.6) }

// Plays a frame that the player has the pan for.
fn Game.play(edit self, seconds: F32, input: Input = idle) -> ignorable Outcome {
  var is_watching = false
  @advance(input, edit is_watching, seconds)
}

// What came of a frame, and whether the prospector still has the pan.
data Watched { outcome: Outcome, is_watching: Bool }

// Plays a frame that the prospector has the pan for.
fn Game.watch(edit self, seconds: F32, acts: [Act] = []) -> ignorable Watched {
  var is_watching = true
  outcome = @advance(Input { ..idle, requests: acts }, edit is_watching, seconds)
  Watched { outcome, is_watching }
}

fn Game.ask(edit self, acts: [Act], entry_has_ring: Bool = false) -> ignorable Outcome {
  @play(0, Input { ..idle, requests: acts, entry_has_ring })
}

fn Game.hold(edit self, key: Key, seconds: F32) {
  @play(seconds, Input { ..idle, hands: Hands { keys: [key] } })
}

test "the same time gives the same gravel, at any frame rate" {
  var slow = Game(1, Layout(1.6)), fast = Game(1, Layout(1.6))
  for _ in 0..60 { slow.watch(1.0 / 30.0) }
  for _ in 0..288 { fast.watch(1.0 / 144.0) }
  expect slow.world.pan.shaking > 0.5
  (first, second) = (slow.world.sediment.gravel, fast.world.sediment.gravel)
  expect first.stacks == second.stacks
    and first.heap == second.heap
    and first.placed == second.placed
}

test "new gravel has other grains, and another ring" {
  var game = Game(1, Layout(1.6))
  first = World(1, Layout(1.6))
  game.ask([:new_gravel(none)])
  expect game.world.keepsake != first.keepsake
  expect game.world.sediment.gravel.placed != first.sediment.gravel.placed
}

test "a scoop sets a prospector who had finished back to work" {
  set_time_limit(300s)
  var game = Game(1, Layout(1.6))
  while game.world.time < 1 or game.world.pan.shaking > 0.001 {
    expect game.world.time < 400
    game.watch(0.1)
  }

  expect game.world.sediment.gravel.load() < 1100
  game.watch(15, [:scoop])
  expect game.world.seed == 1
}

// The pointer's place is in twentieths of the pan's radius, and the page limits a frame to 100 ms.
data Gesture {
  pointer: (i8, i8)?,
  keys: List<Key>,
  request: Act?,
  is_watching: Bool,
  window: (u8, u8),
  frame_ms: FrameMs,
}

type FrameMs = Int where 0 <= it <= 100
type Gestures = List<Gesture> where it.size <= 8

test "however it's handled, the pan stays in reach and each grain is in one place" (
  seed: i32,
  gestures: Gestures,
) {
  set_time_limit(300s)
  var game = Game(seed, Layout(1.6))
  for gesture in gestures {
    pointer = gesture.pointer.map(((x, y)) => vec2(F32(x), F32(y)) / 20)
    input = Input {
      hands: Hands { pointer, keys: gesture.keys },
      layout: Layout((F32(gesture.window.0) + 1) / (F32(gesture.window.1) + 1)),
    }

    var is_watching = gesture.is_watching
    if gesture.request is some(request) {
      game.advance(Input { ..input, requests: [request] }, edit is_watching, 0)
    }

    for _ in 0..10 {
      is_watching = gesture.is_watching
      game.advance(input, edit is_watching, F32(gesture.frame_ms) / 1000)
      pan = game.world.pan
      expect pan.offset.length() < 0.35 and pan.tilt.length() < 1.001 and pan.slosh.length() < 1
      expect 0 <= pan.water <= 1 and 0 <= pan.shaking <= 1 and 0 <= pan.pouring <= 1
      expect pan.spin.abs() <= 1
    }
  }

  gravel = game.world.sediment.gravel
  found = gravel.stacks.flat_map(stack => stack.grains) + gravel.heap
  expect found.sorted_by(grain => grain.id) == gravel.placed
}

// ## Weighing in

fn Game.pan_down(edit self) {
  while @world.sediment.gravel.load() >= 2000 {
    expect @world.time < 400
    @hold(:swirl, 2)
    @hold(:right, 6)
  }
}

fn Game.weigh_in(edit self) -> Weighing {
  :weighed(weighing) = @ask([:weigh_in]) else panic("the pan couldn't be weighed")
  weighing
}

test "after 127.9 seconds, a weigh-in says 2:07, moves no grain and takes no time" {
  set_time_limit(120s)
  var game = Game { world: panned_down_to(1999, 289, true) }
  for _ in 0..1279 { game.play(0.1) }
  (stacks, heap) = (copy game.world.sediment.gravel.stacks, copy game.world.sediment.gravel.heap)
  expect game.play(0.1, Input { ..idle, requests: [:weigh_in] })
    == :weighed(Weighing { gold: 289, grains: 1999, ring: :ruby, seconds: 127, is_helped: false })
  expect game.world.sediment.gravel.stacks == stacks and game.world.sediment.gravel.heap == heap
  expect game.lot.steps == 7674
}

test "a weigh-in that was overtaken by a scoop or by the prospector does nothing" {
  var game = Game { world: panned_down_to(1999, 289, true) }
  expect game.watch(0, [:weigh_in]).outcome == :played
  expect game.ask([:scoop, :weigh_in]) == :played
}

test "a scoop that follows a weigh-in within its frame counts too, but a touch doesn't" {
  var game = Game { world: panned_down_to(1999, 289, true) }
  expect game.ask([:weigh_in, :hold]) is :weighed(_) and game.lot.work == :weighed
  expect game.ask([:weigh_in, :scoop]) is :weighed(_)
  expect game.world.seed == 1 and game.world.to_scoop == 3500
}

test "of Weigh in and New gravel within one frame, the later is answered" {
  var game = Game { world: panned_down_to(1999, 289, true) }
  expect game.ask([:hold, :weigh_in, :new_gravel(none)]) == :must_ask(:throw_back(none))
  expect game.ask([:new_gravel(none), :weigh_in]) is :weighed(_) and game.world.seed == 1
}

test "a pan that's taken before the prospector has poured isn't helped" {
  set_time_limit(120s)
  var game = Game(each(1, 2), Layout(1.6))
  game.watch(3)
  game.pan_down()
  expect not game.weigh_in().is_helped
}

test "one that's taken later is, even with the heap scooped back, but the next gravel isn't" {
  set_time_limit(120s)
  var game = Game(1, Layout(1.6))
  game.watch(10)
  game.play(2)
  game.play(2, Input { ..idle, requests: [:scoop] })
  expect game.world.sediment.gravel.heap.is_empty()
  game.pan_down()
  expect game.weigh_in().is_helped

  game.ask([:new_gravel(none)])
  game.pan_down()
  second = game.weigh_in()
  expect not second.is_helped and (F32(second.seconds) - game.world.time).abs() < 1.5
}

test "a grain that the prospector spills during a scoop is help, though the heap shrinks" {
  var game = Game(1, Layout(1.6))
  game.hold(:right, 5)
  game.watch(step_seconds, [:scoop])
  expect game.world.to_scoop > 0 and game.lot.is_helped
}

// ## Throwing a pan back

test "new gravel asks once the player has held the pan or scooped, until it's thrown back" {
  var game = Game(1, Layout(1.6))
  game.watch(10)
  game.play(1)
  expect game.ask([:new_gravel(none)]) == :played and game.world.seed == 2

  match each(0..4) {
    0 => game.hold(:swirl, 0.1)
    1 => _ = game.play(0.1, Input { ..idle, hands: Hands { pointer: vec2(0, 0) } })
    2 => _ = game.ask([:hold])
    else => _ = game.watch(0, [:scoop])
  }

  for _ in 0..2 {
    expect game.ask([:new_gravel(none)]) == :must_ask(:throw_back(none)) and game.world.seed == 2
  }

  expect game.ask([:throw_back(none)]) == :played and game.world.seed == 3
  expect game.ask([:new_gravel(none)]) == :played and game.world.seed == 4
}

test "straight after a weigh-in it doesn't ask, but after one more swirl it does" {
  swirls_again = each(false, true)
  var game = Game { world: panned_down_to(1999, 289, true) }
  game.hold(:swirl, 1)
  _ = game.weigh_in()
  game.play(1)
  if swirls_again { game.hold(:swirl, 0.1) }
  expect game.ask([:new_gravel(none)])
    == if swirls_again { :must_ask(:throw_back(none)) } else { :played }
}

type Ending = moved_on | handed_back

fn Game.watch_to_the_end(edit self) -> Ending {
  seed = @world.seed
  loop {
    frame = @watch(0.1)
    expect @world.time < 400 and frame.outcome == :played
    if not frame.is_watching { return :handed_back }
    if @world.seed != seed { return :moved_on }
  }
}

test "the prospector hands back a pan that the player has worked, until it has been weighed" {
  set_time_limit(300s)
  var game = Game(1, Layout(1.6))
  game.hold(:swirl, 1)
  for _ in 0..2 {
    expect game.watch_to_the_end() == :handed_back
    expect game.world.seed == 1 and game.world.pan.shaking < 0.01
  }

  expect game.weigh_in().is_helped
  expect game.watch_to_the_end() == :moved_on and game.world.seed == 2
}

test "the prospector moves on from gravel that nobody has touched" {
  set_time_limit(300s)
  var game = Game(1, Layout(1.6))
  expect game.watch_to_the_end() == :moved_on and game.world.seed == 2
}

// ## Panning for a missing ring

test "whichever ring has been watched for, each choice brings fresh gravel that hides its own" {
  set_time_limit(300s)
  var watched = Game(each(0..5), Layout(1.6))
  watched.watch(20)
  expect watched.lot.is_helped
  for ring in Keepsake.all {
    var game = copy watched
    expect game.watch(0, [:new_gravel(ring)]) == Watched { outcome: :played, is_watching: false }
    expect game.world.keepsake == ring and game.lot == Lot {}
    expect game.world.sediment.gravel.placed != watched.world.sediment.gravel.placed
    game.play(3)
    expect game.world.to_scoop == 0 and game.world.sediment.gravel.heap.is_empty()
    expect not game.world.search.is_found()
  }
}

test "a chosen diamond that's weighed in 127.9 seconds after it came says 2:07, and isn't helped" {
  set_time_limit(300s)
  var game = Game(1, Layout(1.6))
  game.watch(20)
  game.watch(0.1, [:new_gravel(:diamond)])
  game.play(9.9)
  game.pan_down()
  expect game.world.time < 127
  while game.world.time < 127.89 { game.play(step_seconds) }
  weighing = game.weigh_in()
  expect weighing.ring == some(:diamond)
    and weighing.time_text() == "2:07"
    and not weighing.is_helped
}

test "296 gold with the ruby, and then 291 with a chosen emerald, are two entries that total 587" {
  var game = Game { world: panned_down_to(1500, 296, true) }, entries = Map<Text, Entry>()
  first = game.weigh_in()
  entries["{game.world.seed}"] = logbook.entry_for(first, Clock.now(), entries)
  expect game.ask([:new_gravel(:emerald)]) == :played
  game.world = panned_down_to(1500, 291, true, seed: game.world.seed)
  second = game.weigh_in()
  entries["{game.world.seed}"] = logbook.entry_for(second, Clock.now(), entries)
  book = Logbook(entries)
  expect book.rows.map(row => (row.entry.weighing.gold, row.entry.weighing.ring))
    == [(291, some(:emerald)), (296, some(:ruby))]
  expect book.total_gold == 587
}

test "new gravel moves on from a chosen ring, even within the same frame" {
  var game = Game(1, Layout(1.6))
  game.watch(0, [:new_gravel(:sapphire)])
  game.ask([:new_gravel(none)])
  expect game.world.keepsake == :amethyst
  game.ask([:new_gravel(:sapphire), :new_gravel(none)])
  expect game.world.keepsake == :amethyst and game.world.seed == 8
}

test "choosing a ring asks about unweighed work, and gives the player the pan only after a yes" {
  var game = Game(1, Layout(1.6))
  game.hold(:swirl, 0.1)
  expect game.watch(0, [:new_gravel(:diamond)])
    == Watched { outcome: :must_ask(:throw_back(:diamond)), is_watching: true }
  expect game.world.seed == 1 and game.lot.work == :unweighed
  expect game.watch(0, [:throw_back(:diamond)]) == Watched { outcome: :played, is_watching: false }
  expect game.world.keepsake == :diamond and game.lot == Lot {}
}

// ## Several presses in one frame

type Presses = List<Act> where it.size <= 3

test "whatever was pressed before it, a ring's button brings that ring and weighs nothing" (
  earlier: Presses,
  ring: Keepsake,
  has_work: Bool,
) {
  set_time_limit(300s)
  var game = Game { world: panned_down_to(1999, 289, true) }
  if has_work { game.ask([:hold]) }
  outcome = game.ask(earlier + [Act.new_gravel(ring)])
  if outcome != :played {
    expect outcome == :must_ask(:throw_back(ring))
    game.ask([:throw_back(ring)])
  }

  expect game.world.keepsake == ring and game.world.seed > 1
}

// ## Weighing in without the ring

test "whatever is pressed, only a yes gives a weighing that would cost an entry its ring" (
  presses: Presses,
  is_found: Bool,
  is_ring_in_heap: Bool,
) {
  set_time_limit(300s)
  var game = Game { world: panned_down_to(900, 135, is_found, is_ring_in_heap: is_ring_in_heap) }
  if game.ask(presses, entry_has_ring: true) is :weighed(weighing) {
    expect weighing.ring == some(:ruby) or presses.has(:weigh_anyway)
  }
}

test "135 gold with no ring replaces 295 with the ruby only after a yes, and is unweighed till then" {
  var game = Game { world: panned_down_to(900, 135, true, is_ring_in_heap: true) }
  expect game.ask([:hold, :weigh_in], entry_has_ring: true) == :must_ask(:weigh_without_ring)
  expect game.ask([:new_gravel(none)], entry_has_ring: true) == :must_ask(:throw_back(none))
  expect game.ask([:weigh_anyway], entry_has_ring: true)
    == :weighed(Weighing { gold: 135, grains: 900, ring: none, seconds: 0, is_helped: false })
  expect game.ask([:new_gravel(none)]) == :played
}

test "a weigh-in doesn't ask if it has the ring, or if there's no entry with one" {
  (is_ring_in_heap, entry_has_ring) = each((false, true), (false, false), (true, false))
  var game = Game { world: panned_down_to(900, 233, true, is_ring_in_heap: is_ring_in_heap) }
  ring: Keepsake? = if is_ring_in_heap { none } else { :ruby }
  expect game.ask([:weigh_in], entry_has_ring: entry_has_ring)
    == :weighed(Weighing { gold: 233, grains: 900, ring, seconds: 0, is_helped: false })
}
