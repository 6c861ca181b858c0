// A visit to the river: one deposit after another, panned by the player or by the prospector.
import ./hands { Hands }
import ./layout { Layout }
import ./prospector { Prospector }
import ./world { Request, World, step_seconds }

// `prospector` is none while the player has the pan. `unspent` is time that's too short for a step.
// It starts between two steps, so that a steady frame rate gives a steady number of them.
pub type Game {
  pub readonly world: World,
  pub readonly prospector: Prospector? = none,
  unspent: F32 = step_seconds / 4,
}

// All that the page has to tell the game on one frame.
pub data Input {
  hands: Hands = Hands {},
  requests: List<Request> = [],
  is_watching: Bool = false,
  layout: Layout,
}

pub fn Game.new(seed: Int, layout: Layout) -> Game {
  claim result.world.seed == seed

  Game { world: World(seed, layout) }
}

pub fn Game.advance(edit self, input: Input, seconds: F32) {
  spec was = old @world

  // The placed grains change only with new gravel, which comes only when it's asked for.
  claim if @world.seed == was.seed { @world.sediment.gravel.placed == was.sediment.gravel.placed }

  claim if not input.is_watching {
    @world.seed == was.seed + input.requests.count_of(:new_gravel)
  }

  claim before World.new(_, _) {
    input.requests.has(:new_gravel)
      or (input.is_watching and Prospector.step returned some(:new_gravel))
  }

  // Until then, the grains go on from where they were, by the four moves.
  claim if @world.seed == was.seed {
    @world.sediment.gravel.history.continues(was.sediment.gravel.history)
  }

  // A scoop too comes only when it's asked for.
  claim before World.scoop(_) {
    input.requests.has(:scoop) or (input.is_watching and Prospector.step returned some(:scoop))
  }

  // Each press of the button is one scoop.
  claim if not input.is_watching { World.scoop.calls.size == input.requests.count_of(:scoop) }

  @world.resize(input.layout)
  for index, request in input.requests {
    invariant World.scoop.calls.size == input.requests[..index].count_of(:scoop)

    @grant(request, input.layout)

    // A prospector who had finished goes back to work on the gravel that has just come.
    @prospector = none
  }

  @prospector = if input.is_watching { @prospector else Prospector() } else { none }

  @unspent += seconds
  while @unspent >= step_seconds {
    invariant input.is_watching or @prospector is none

    @step(input)
    @unspent -= step_seconds
  }
}

fn Game.step(edit self, input: Input) {
  var hands = input.hands, request: Request? = none
  if edit @prospector is some(prospector) {
    request = prospector.step(@world)
    hands = Hands { pointer: prospector.pointer }
  }

  @world.step(hands)
  if request is some(wanted) { @grant(wanted, input.layout) }
}

fn Game.grant(edit self, request: Request, layout: Layout) {
  claim if request == :new_gravel { @world.keepsake != old @world.keepsake }
  claim World.scoop.calls.size == if request == :scoop { 1 } else { 0 }

  match request {
    :scoop => @world.scoop()
    :new_gravel => @world = World(@world.seed + 1, layout)
  }
}
