// A visit to the river: one deposit after another, panned by the player or by the prospector.
import ./gravel { Gravel }
import ./hands { Hands }
import ./layout { Layout }
import ./lot { Lot, can_weigh }
import ./prospector { Prospector }
import ./weighing { Weighing }
import ./world { Request, World, step_seconds }

// `prospector` is none while the player has the pan. `unspent` is time that's too short for a step.
// It starts between two steps, so that a steady frame rate gives a steady number of them.
pub type Game {
  pub readonly world: World,
  pub readonly lot: Lot = Lot {},
  pub readonly prospector: Prospector? = none,
  unspent: F32 = step_seconds / 4,
}

// What the player can do. `hold` is taking hold of the pan, even for less than a frame.
// `throw_back` is saying yes when new gravel has asked.
pub type Act = hold | scoop | new_gravel | throw_back | weigh_in

// What came of a frame. Unless it was `played`, no time has passed, and the page has something to
// show before any does.
pub type Outcome = played | must_ask | weighed(Weighing)

// All that the page has to tell the game on one frame.
pub data Input {
  hands: Hands = Hands {},
  requests: List<Act> = [],
  is_watching: Bool = false,
  layout: Layout,
}

pub fn Game.new(seed: Int, layout: Layout) -> Game {
  claim result.world.seed == seed

  Game { world: World(seed, layout) }
}

pub fn Game.advance(edit self, input: Input, seconds: F32) -> ignorable Outcome {
  spec was = old @world

  // The placed grains change only with new gravel, which comes only when it's asked for.
  claim if @world.seed == was.seed { @world.sediment.gravel.placed == was.sediment.gravel.placed }

  claim if not input.is_watching and result == :played {
    @world.seed
      == was.seed + input.requests.count_of(:new_gravel) + input.requests.count_of(:throw_back)
  }

  claim before World.new(_, _) {
    input.requests.has(:new_gravel)
      or input.requests.has(:throw_back)
      or (input.is_watching and Prospector.step returned some(:new_gravel))
  }

  // Until then, the grains go on from where they were, by the four moves.
  claim if @world.seed == was.seed {
    @world.sediment.gravel.history.continues(was.sediment.gravel.history)
  }

  // Whoever has the pan, the player's work stays until it's weighed or they say to throw it back.
  claim if old @lot.work == :unweighed and not input.requests.has(:throw_back) {
    @world.seed == was.seed and (@lot.work == :unweighed or result is :weighed(_))
  }

  // A scoop comes only when it's asked for.
  claim before World.scoop(_) {
    input.requests.has(:scoop) or (input.is_watching and Prospector.step returned some(:scoop))
  }

  // Each press of the button is one scoop.
  claim if not input.is_watching { World.scoop.calls.size == input.requests.count_of(:scoop) }

  // A weighing says exactly what's in the pan, and comes only when the player asks for it.
  claim if result is :weighed(weighing) {
    @lot.is_told_by(weighing, @world) and input.requests.has(:weigh_in) and not input.is_watching
  }

  // A lot's time is the steps that its world has taken.
  claim if @world.seed == was.seed { @lot.steps == old @lot.steps + World.step.calls.size }

  // Help is never forgotten, and a player who pans alone gets none.
  claim if @world.seed == was.seed {
    @lot.is_helped == old @lot.is_helped or (@lot.is_helped and input.is_watching)
  }

  // Neither a weighing nor a question moves a grain.
  claim if result != :played and @world.seed == was.seed {
    identical(@world.sediment, was.sediment)
  }

  @world.resize(input.layout)
  var outcome = Outcome.played
  for index, request in input.requests {
    invariant World.scoop.calls.size == input.requests[..index].count_of(:scoop)

    // Once there's something to show, this gravel has to stay. But no press of Scoop is lost.
    if outcome == :played {
      outcome = @answer(request, input)
    } else if request == :scoop {
      _ = @answer(request, input)
    }
  }

  @prospector = if input.is_watching { @prospector else Prospector() } else { none }
  if outcome != :played { return outcome }

  @unspent += seconds
  while @unspent >= step_seconds {
    invariant input.is_watching or @prospector is none

    @step(input)
    @unspent -= step_seconds
  }

  :played
}

// This is all that happens to the game while it stands still.
pub fn Game.resize(edit self, layout: Layout) {
  claim identical(self, Game { ..old self, world: @world })
  claim identical(@world.sediment, old @world.sediment) and @world.seed == old @world.seed

  @world.resize(layout)
}

fn Game.answer(edit self, act: Act, input: Input) -> Outcome {
  claim (result is :weighed(_)) == (act == :weigh_in and can_weigh(old @world, input.is_watching))
  claim (result == :must_ask) == (act == :new_gravel and old @lot.work == :unweighed)
  claim if act is :hold | :scoop { @lot.work == :unweighed }
  claim if act is :hold | :weigh_in or result == :must_ask { identical(@world, old @world) }

  if act is :hold | :scoop { @lot.work = :unweighed }
  match act {
    :hold => return :played
    :scoop => @grant(:scoop, input.layout)
    :new_gravel if @lot.work == :unweighed => return :must_ask
    :new_gravel | :throw_back => @grant(:new_gravel, input.layout)
    :weigh_in => {
      if not can_weigh(@world, input.is_watching) { return :played }
      @lot.work = :weighed
      return :weighed(@lot.weigh(@world))
    }
  }

  // A prospector who had finished goes back to work on the gravel that has just come.
  @prospector = none
  :played
}

fn Game.step(edit self, input: Input) {
  // Each lot has its own time, and is helped exactly if the prospector has spilled a grain.
  claim if @world.seed == old @world.seed {
    @lot.steps == old @lot.steps + 1
      and @lot.is_helped
        == (old @lot.is_helped or (old @prospector is not none and Gravel.discard.calls.size > 0))
  } else {
    @lot == Lot {}
  }

  // Holding the pan is work, and watching isn't.
  claim if @world.seed == old @world.seed {
    @lot.work
      == if old @prospector is none
          and (input.hands.pointer is not none or input.hands.keys.size > 0) {
            :unweighed
          } else {
            old @lot.work
          }
  }

  var hands = input.hands, request: Request? = none
  if edit @prospector is some(prospector) {
    request = prospector.step(@world)
    hands = Hands { pointer: prospector.pointer }
  } else if hands.is_holding() {
    @lot.work = :unweighed
  }

  discards = @world.discards()
  @world.step(hands)
  @lot.steps += 1
  if @prospector is not none and @world.discards() > discards { @lot.is_helped = true }
  match request {
    // The prospector hands the pan back, rather than throw out the player's work.
    some(:new_gravel) if @lot.work == :unweighed => @prospector = none
    some(wanted) => @grant(wanted, input.layout)
    none => {}
  }
}

fn Game.grant(edit self, request: Request, layout: Layout) {
  claim if request == :new_gravel { @world.keepsake != old @world.keepsake }
  claim @lot == if request == :new_gravel { Lot {} } else { old @lot }
  claim World.scoop.calls.size == if request == :scoop { 1 } else { 0 }

  match request {
    :scoop => @world.scoop()
    :new_gravel => (@world, @lot) = (World(@world.seed + 1, layout), Lot {})
  }
}
