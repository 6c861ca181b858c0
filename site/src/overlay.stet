// What's open over the scene. While anything is, the game stands still, and nothing can take hold
// of the pan.
import ./acts { Question }
import ./clicks
import ./weighing { Weighing }

// The logbook has the weighing that it was opened to show, if any.
pub type Overlay = logbook(just_weighed: Weighing?) | question(Question)

pub var shown: Overlay? = none

pub live is_open = @shown is not none

pub fn open_logbook(just_weighed: Weighing? = none) { @shown = :logbook(just_weighed) }

pub fn open_question(question: Question) {
  // Logbook may have been pressed later, within the same frame.
  if @shown is not some(:logbook(_)) { @shown = :question(question) }
}

pub fn close() { @shown = none }

// Whatever opens or closes, the click that did it can't be followed by the rest of a double click.
task guard_against_double_clicks {
  restart on @shown

  clicks.guard_latest()
}
