// What the player can ask of the game, and what can come of it.
import ./keepsake { Keepsake }
import ./weighing { Weighing }

// What the player can do. `hold` is taking hold of the pan, even for less than a frame.
// `throw_back` is saying yes when new gravel has asked. Each of those two has the ring that the
// gravel is to hide, if the player has chosen one. `weigh_anyway` is saying yes when a weigh-in has
// asked.
pub type Act =
  | hold
  | scoop
  | new_gravel(Keepsake?)
  | throw_back(Keepsake?)
  | weigh_in
  | weigh_anyway

pub fn Act.is_for_gravel(self) -> Bool { self is :new_gravel(_) | :throw_back(_) }

pub fn Act.is_for_weighing(self) -> Bool { self is :weigh_in | :weigh_anyway }

// `throw_back` has the ring that was chosen, to be passed on with a yes.
pub type Question = throw_back(Keepsake?) | weigh_without_ring

// What came of a frame. Unless it was `played`, no time has passed, and the page has something to
// show before any does.
pub type Outcome = played | must_ask(Question) | weighed(Weighing)

// ## Several acts in one frame

// Whether an act is left unanswered, given the frame's outcome so far and the acts that follow it.
pub fn Act.gives_way(self, so_far: Outcome, later: [Act]) -> Bool {
  match self {
    // A weighing can't be taken back, so it gives way to a later press before it's made.
    :weigh_in | :weigh_anyway => has_press(later)
    // The logbook is about to open, which lets go of the pan.
    :hold => so_far is :weighed(_)
    :scoop | :new_gravel(_) | :throw_back(_) => false
  }
}

// A press is an act that has an outcome.
pub fn has_press(acts: [Act]) -> Bool {
  acts.any(act => act.is_for_gravel() or act.is_for_weighing())
}

// ## What the game's claims say of a frame's acts

// Each request for gravel moves on to the next seed, or to the next that hides the chosen ring.
pub spec fn seed_after(acts: [Act], seed: Int) -> Int {
  act = acts.last() else return seed
  before = seed_after(acts[..acts.size - 1], seed)
  match act {
    :new_gravel(some(ring)) | :throw_back(some(ring)) =>
      before + 1 + (Int(ring) - before - 1).floor_mod(5)
    :new_gravel(none) | :throw_back(none) => before + 1
    else => before
  }
}

// The ring, if any, that the last request for gravel chose.
pub spec fn last_choice(acts: [Act]) -> Keepsake? {
  match try acts.last() {
    :new_gravel(ring) | :throw_back(ring) => ring
    else => last_choice(acts[..acts.size - 1])
  }
}

// The last request that's for gravel or for a weighing.
pub spec fn latest_press(acts: [Act]) -> Act? {
  act = try acts.last()
  if act is :hold | :scoop { latest_press(acts[..acts.size - 1]) } else { act }
}

// Whether an outcome is the answer to a press. A weigh-in that's refused is as if it wasn't
// pressed.
pub spec fn is_outcome_of(
  outcome: Outcome,
  press: Act?,
  is_new_gravel: Bool,
  can_be_weighed: Bool,
) -> Bool {
  match press {
    some(:new_gravel(ring)) =>
      outcome == :must_ask(:throw_back(ring)) or (outcome == :played and is_new_gravel)
    some(:throw_back(_)) => outcome == :played and is_new_gravel
    some(_) => outcome is :weighed(_) | :must_ask(:weigh_without_ring) or not can_be_weighed
    none => outcome == :played
  }
}
