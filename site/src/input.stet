// What the player is pressing, and has asked for.
import browser
import shading { Vec2, vec2 }
import widgets/dialog
import ./acts { Act, Outcome, Question }
import ./clicks
import ./game { Game, Input }
import ./hands { Hands }
import ./keepsake { Keepsake }
import ./layout { Layout }
import ./pressed { Pressed }
import ./weighing { Weighing }

var held = Pressed()
var requests: List<Act> = []

// Whether the prospector has the pan, as they do until the player reaches for it. Nothing else
// keeps this: the game is lent it for each frame.
pub var is_watching = true

var question: Question? = none

pub var is_logbook_open = false

// The weighing that the logbook was opened to show, if any.
pub var just_weighed: Weighing? = none

// Whether a pinch has left only part of the page showing. Fingers are then left to the browser, so
// that they can slide the page and zoom out.
pub var is_zoomed = false

// While something covers the scene, the game stands still, and nothing can take hold of the pan.
pub live is_paused = @is_logbook_open or @question is not none

// Whatever opens or closes, the click that did it can't be followed by the rest of a double click.
task guard_against_double_clicks {
  restart on @is_logbook_open, @question

  clicks.guard_latest()
}

pub live has_requests = not @requests.is_empty()

// Plays a frame of the game, with the requests that have been made since the last.
pub fn pass_to(edit game: Game, layout: Layout, entry_has_ring: Bool, seconds: F32) -> Outcome {
  game.advance(collect(layout, entry_has_ring), edit @is_watching, seconds)
}

fn collect(layout: Layout, entry_has_ring: Bool) -> Input {
  Input {
    hands: Hands { pointer: @held.at().map(uv => layout.place_at(uv)), keys: @held.keys() },
    requests: replace(edit @requests, []),
    entry_has_ring,
    layout,
  }
}

pub fn ask_for(request: Act) { @requests.push(request) }

pub fn toggle_watching() { @is_watching = not @is_watching }

pub fn open_logbook(just_weighed: Weighing? = none) {
  @held = Pressed()
  @is_logbook_open = true
  @just_weighed = just_weighed
}

pub fn close_logbook() { @is_logbook_open = false }

pub fn pan_for(ring: Keepsake) {
  close_logbook()
  ask_for(:new_gravel(ring))
}

pub fn open_question(asked: Question) {
  // Logbook was pressed later, within the same frame.
  if @is_logbook_open { return }
  @held = Pressed()
  @question = asked
}

// This isn't an action, since a proof about the game's frames couldn't follow the call.
task hear_answer {
  run while @question is some(asked)

  match asked {
    :throw_back(ring) => {
      is_sure = await dialog.confirm(
        "Throw this pan back?",
        detail: "Your latest work on it hasn’t been weighed in.",
        accept: "Throw it back",
        decline: "Keep panning",
        is_destructive: true,
      )
      if is_sure { ask_for(:throw_back(ring)) }
    }
    :weigh_without_ring => {
      is_sure = await dialog.confirm(
        "Weigh in without the ring?",
        detail: "This pan’s entry has the ring, and the new one won’t.",
        accept: "Weigh it anyway",
        decline: "Keep panning",
        is_destructive: true,
      )
      if is_sure { ask_for(:weigh_anyway) }
    }
  }

  @question = none
}

fn take_hold() {
  @is_watching = false

  // A key repeats, even while there are no frames to collect it.
  if @requests.last() != some(:hold) { ask_for(:hold) }
}

pub fn press(event: PointerEvent) {
  if @is_paused or event.button != 0 or clicks.is_echo(event) { return }
  if @is_zoomed and (event.touch or event.pen) { return }
  take_hold()
  @held.press(event.id, place_of(event))
}

pub fn drag(event: PointerEvent) {
  if is_main_button_up(event) { release(event) } else { @held.drag(event.id, place_of(event)) }
}

// While another of a mouse's buttons is down, the main one's release is reported as a move.
fn is_main_button_up(event: PointerEvent) -> Bool {
  if event.touch or event.pen { return false }
  browser.event_of(event.handle)?.as<MouseEvent>() is some(mouse) and mouse.buttons & 1 == 0
}

pub fn release(event: PointerEvent) { @held.release(event.id) }

fn place_of(event: PointerEvent) -> Vec2 {
  vec2(F32(event.x / max(event.width, 1.0)), F32(event.y / max(event.height, 1.0)))
}

pub fn press_key(event: KeyEvent) {
  if @is_paused or not @held.key_down(event) { return }
  event.prevent_default()
  take_hold()
}

pub fn release_key(event: KeyEvent) { @held.key_up(event) }

// A key or a button that's let go in another window may never be reported.
task let_go_on_blur {
  loop {
    await Window.wait_for(["blur"])
    @held = Pressed()
  }
}

// A reload keeps the zoom, so the page may start with one.
task follow_zoom {
  viewport = window.visual_viewport else return
  loop {
    // The scale wouldn't do, since a phone may show the whole page at under 1.
    @is_zoomed = viewport.width < F64(document.document_element.client_width) - 1
    _ = await viewport.next_resize()
  }
}

// A context menu may swallow the release of a pointer that holds the pan. The menu key can ask for
// one from outside the page's elements, so this listens to the window.
task refuse_menus_while_held {
  window.on_contextmenu(event => if @held.at() is not none { event.prevent_default() })
}
