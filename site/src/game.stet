// A visit to the river: one deposit after another, panned by the player or by the prospector.
import ./acts { Act, Outcome, has_press, is_outcome_of, last_choice, latest_press, seed_after }
import ./gravel { Gravel }
import ./hands { Hands }
import ./keepsake { Keepsake }
import ./layout { Layout }
import ./lot { Lot, can_weigh }
import ./prospector { Prospector }
import ./world { Request, World, step_seconds }

// `unspent` is time that's too short for a step. It starts between two steps, so that a steady
// frame rate gives a steady number of them.
pub type Game {
  pub readonly world: World,
  pub readonly lot: Lot = Lot {},
  pub readonly prospector: Prospector = Prospector(),
  unspent: F32 = step_seconds / 4,
}

// What the page has to tell the game on one frame. `entry_has_ring` is whether the logbook has
// an entry for this gravel, with its ring.
pub data Input {
  hands: Hands = Hands {},
  requests: List<Act> = [],
  entry_has_ring: Bool = false,
  layout: Layout,
}

pub fn Game.new(seed: Int, layout: Layout) -> Game {
  claim result.world.seed == seed

  Game { world: World(seed, layout) }
}

// Plays one frame: first what the player has asked for, and then `seconds` of panning.
//
// `is_watching` is whether the prospector has the pan. The game keeps no copy of it, and clears it
// when the player chooses a ring or the prospector hands the pan back.
pub fn Game.advance(
  edit self,
  input: Input,
  edit is_watching: Bool,
  seconds: F32,
) -> ignorable Outcome {
  spec was = old @world

  // ## The gravel

  // New gravel comes only when it's asked for.
  claim before World.new(_, _) {
    input.requests.any(act => act.is_for_gravel())
      or (old is_watching and Prospector.step returned some(:new_gravel))
  }

  claim if not old is_watching and not Game.answer returned some(:must_ask(_)) {
    @world.seed == seed_after(input.requests, was.seed)
  }

  // No lot gets an earlier one's seed, by which it would replace that one's entry.
  claim @world.seed >= was.seed and (@world.seed == was.seed) == (World.new.calls.size == 0)

  // Until new gravel comes, the same grains go on from where they were, by the four moves.
  claim if @world.seed == was.seed { has_same_grains(@world, was) }

  // Gravel that's brought for a ring hides that ring, and is the player's to pan alone.
  claim if result == :played and last_choice(input.requests) is some(ring) {
    @world.keepsake == ring and @world.seed > was.seed and not is_watching and not @lot.is_helped
  }

  // Whoever has the pan, the player's work stays until it's weighed or they say to throw it back.
  claim if old @lot.work == :unweighed and not input.requests.any(act => act is :throw_back(_)) {
    @world.seed == was.seed and (@lot.work == :unweighed or result is :weighed(_))
  }

  // ## The presses

  // However many presses have waited, an earlier one is never answered in place of the latest. If
  // time has passed since the presses, the pan may have become fit to weigh only then.
  claim is_outcome_of(
    result,
    latest_press(input.requests),
    @world.seed > was.seed,
    result != :played and can_weigh(@world, old is_watching),
  )

  // A touch or a scoop counts as work, unless the frame has weighed the pan.
  claim if input.requests.last() is some(:hold | :scoop) {
    @lot.work == :unweighed or result is :weighed(_)
  }

  // A scoop comes only when it's asked for, and each press of the button is one scoop.
  claim before World.scoop(_) {
    input.requests.has(:scoop) or (old is_watching and Prospector.step returned some(:scoop))
  }

  claim if not old is_watching { World.scoop.calls.size == input.requests.count_of(:scoop) }

  // Neither a weighing nor a question moves a grain.
  claim if result != :played and @world.seed == was.seed {
    identical(@world.sediment, was.sediment)
  }

  // Only the player gives the pan to the prospector.
  claim old is_watching or not is_watching

  // ## Weighing in

  claim if result is :weighed(weighing) {
    // It says exactly what's in the pan, of the gravel that the frame began with.
    @lot.is_told_by(weighing, @world)
      and @world.seed == was.seed
      // It comes only when the player has the pan, and asks for it.
      and not old is_watching
      and latest_press(input.requests) is some(:weigh_in | :weigh_anyway)
      and if weighing.ring is some(ring) {
        // Asking for a ring doesn't win it. It had been found in this same gravel.
        was.keepsake == ring and was.search.is_found()
      } else {
        // The gravel's entry loses its ring only after a yes.
        not input.entry_has_ring or input.requests.has(:weigh_anyway)
      }
  }

  // A lot's time is the steps that its world has taken.
  claim if @world.seed == was.seed { @lot.steps == old @lot.steps + World.step.calls.size }

  // Help is never forgotten, and a player who pans alone gets none.
  claim if @world.seed == was.seed {
    @lot.is_helped == old @lot.is_helped or (@lot.is_helped and old is_watching)
  }

  @world.resize(input.layout)
  outcome = @answer_all(input, edit is_watching)
  if outcome == :played { @play_for(seconds, input, edit is_watching) }

  // The prospector starts afresh whenever they're given the pan.
  if not is_watching { @prospector = Prospector() }
  outcome
}

spec fn has_same_grains(world: World, earlier: World) -> Bool {
  (gravel, before) = (world.sediment.gravel, earlier.sediment.gravel)
  gravel.placed == before.placed and gravel.history.continues(before.history)
}

// This is all that happens to the game while it stands still.
pub fn Game.resize(edit self, layout: Layout) {
  claim identical(self, Game { ..old self, world: @world })
  claim identical(@world.sediment, old @world.sediment) and @world.seed == old @world.seed

  @world.resize(layout)
}

// ## Answering the player

// A frame can show only one outcome, so each answer takes the place of the one before.
fn Game.answer_all(edit self, input: Input, edit is_watching: Bool) -> Outcome {
  spec was = old @world

  // The latest press never gives way.
  claim is_outcome_of(
    result,
    latest_press(input.requests),
    @world.seed > was.seed,
    can_weigh(@world, old is_watching),
  )

  var outcome = Outcome.played
  for index, act in input.requests {
    invariant World.scoop.calls.size == input.requests[..index].count_of(:scoop)
    invariant Game.answer returned some(:must_ask(_))
      or @world.seed == seed_after(input.requests[..index], was.seed)
    invariant @world.seed >= was.seed
    invariant (@world.seed == was.seed) == (World.new.calls.size == 0)

    // New gravel begins with a scoop, so it can't be weighed in the frame that brings it.
    invariant if @world.seed == was.seed {
      identical(@world.sediment, was.sediment)
        and identical(@world.search, was.search)
        and @lot.is_helped == old @lot.is_helped
        and is_watching == old is_watching
    } else {
      @world.to_scoop > 0 and (old is_watching or not is_watching)
    }

    invariant if old @lot.work == :unweighed
        and not input.requests.any(other => other is :throw_back(_)) {
      @world.seed == was.seed and (@lot.work == :unweighed or outcome is :weighed(_))
    }

    invariant if input.requests[..index].last() is some(:hold | :scoop) {
      @lot.work == :unweighed or outcome is :weighed(_)
    }

    // Only the latest press weighs, and once that has been reached, the outcome is its answer.
    invariant if outcome is :weighed(_) {
      @world.seed == was.seed
        and not has_press(input.requests[index..])
        and latest_press(input.requests[..index]) is some(:weigh_in | :weigh_anyway)
    }

    invariant has_press(input.requests[index..])
      or is_outcome_of(
        outcome,
        latest_press(input.requests[..index]),
        @world.seed > was.seed,
        can_weigh(@world, old is_watching),
      )
    invariant if outcome == :played and last_choice(input.requests[..index]) is some(ring) {
      @world.keepsake == ring and @world.seed > was.seed and not is_watching and not @lot.is_helped
    }

    if not act.gives_way(outcome, input.requests[index + 1..]) {
      outcome = @answer(act, input, edit is_watching) else outcome
    }
  }

  outcome
}

// This is none if there's nothing to say: for a hold, a scoop or a weigh-in that's refused.
fn Game.answer(edit self, act: Act, input: Input, edit is_watching: Bool) -> Outcome? {
  spec is_granted = act.is_for_weighing() and can_weigh(old @world, old is_watching)
  spec has_ring =
    old @world.search.is_found() and old @world.sediment.gravel.count_in_pan(:ring) > 0
  spec must_warn = act == :weigh_in and input.entry_has_ring and not has_ring
  claim (result is some(:weighed(_))) == (is_granted and not must_warn)
  claim (result is some(:must_ask(:weigh_without_ring))) == (is_granted and must_warn)
  claim (result is some(:must_ask(:throw_back(_))))
    == (act is :new_gravel(_) and old @lot.work == :unweighed)
  claim if result is some(:must_ask(:throw_back(ring))) { act == :new_gravel(ring) }
  claim if result is some(:must_ask(_)) {
    identical(self, old self) and is_watching == old is_watching
  }

  claim if act.is_for_gravel() and result is not some(:must_ask(_)) {
    @lot == Lot {}
      and not @world.search.is_found()
      and @world.to_scoop > 0
      and @world.seed > old @world.seed
  } else {
    @world.seed == old @world.seed and identical(@world.sediment, old @world.sediment)
  }

  claim if act is :hold | :scoop { @lot.work == :unweighed }
  claim if act == :hold or act.is_for_weighing() { identical(@world, old @world) }

  match act {
    :hold => {
      @lot.work = :unweighed
      none
    }
    :scoop => {
      @lot.work = :unweighed
      @world.scoop()

      // A prospector who had finished goes back to work on the gravel that has just come.
      @prospector = Prospector()
      none
    }
    :new_gravel(ring) if @lot.work == :unweighed => :must_ask(:throw_back(ring))
    :new_gravel(ring) | :throw_back(ring) => {
      @bring_gravel(ring, input.layout)
      @prospector = Prospector()

      // Gravel that the player has chosen is theirs to pan.
      if ring is not none { is_watching = false }
      :played
    }
    :weigh_in | :weigh_anyway => {
      if not can_weigh(@world, is_watching) { return none }
      weighing = @lot.weigh(@world)
      if act == :weigh_in and input.entry_has_ring and weighing.ring is none {
        return :must_ask(:weigh_without_ring)
      }

      @lot.work = :weighed
      :weighed(weighing)
    }
  }
}

// Starts a new lot, which hides `ring` if one has been chosen.
fn Game.bring_gravel(edit self, ring: Keepsake?, layout: Layout) {
  claim if ring is some(chosen) {
    @world.keepsake == chosen
  } else {
    @world.keepsake != old @world.keepsake
  }

  claim @lot == Lot {} and World.scoop never called

  seed = if ring is some(chosen) {
    keepsake.next_seed_hiding(chosen, @world.seed)
  } else {
    @world.seed + 1
  }

  (@world, @lot) = (World(seed, layout), Lot {})
}

// ## Letting time pass

fn Game.play_for(edit self, seconds: F32, input: Input, edit is_watching: Bool) {
  spec was = old @world

  @unspent += seconds
  while @unspent >= step_seconds {
    invariant old is_watching
      or (not is_watching and @world.seed == was.seed and @lot.is_helped == old @lot.is_helped)
    invariant @world.seed >= was.seed

    @step(input, edit is_watching)
    @unspent -= step_seconds
  }
}

fn Game.step(edit self, input: Input, edit is_watching: Bool) {
  claim @world.seed >= old @world.seed
  claim if old @lot.work == :unweighed {
    @world.seed == old @world.seed and @lot.work == :unweighed
  }

  claim (@world.seed == old @world.seed) == (World.new.calls.size == 0)
  claim if @world.seed == old @world.seed { has_same_grains(@world, old @world) }

  // Each lot has its own time, and is helped exactly if the prospector has spilled a grain.
  claim if @world.seed == old @world.seed {
    @lot.steps == old @lot.steps + 1
      and @lot.is_helped
        == (old @lot.is_helped or (old is_watching and Gravel.discard.calls.size > 0))
  } else {
    @lot == Lot {}
  }

  // Holding the pan is work, and watching isn't.
  claim if @world.seed == old @world.seed {
    @lot.work
      == if not old is_watching and (input.hands.pointer is not none or input.hands.keys.size > 0) {
        :unweighed
      } else {
        old @lot.work
      }
  }

  var hands = input.hands, request: Request? = none
  if is_watching {
    request = @prospector.step(@world)
    hands = Hands { pointer: @prospector.pointer }
  } else if hands.is_holding() {
    @lot.work = :unweighed
  }

  discards = @world.discards()
  @world.step(hands)
  @lot.steps += 1
  if is_watching and @world.discards() > discards { @lot.is_helped = true }
  match request {
    // The prospector hands the pan back, rather than throw out the player's work.
    some(:new_gravel) if @lot.work == :unweighed => is_watching = false
    some(:new_gravel) => @bring_gravel(none, input.layout)
    some(:scoop) => @world.scoop()
    none => {}
  }
}
