// What the player is pressing and has asked for, which is passed to the game on each frame.
import browser
import shading { Vec2, vec2 }
import ./acts { Act, Outcome }
import ./clicks
import ./game { Game, Input }
import ./hands { Hands }
import ./layout { Layout }
import ./overlay
import ./pressed { Pressed }
import ./zoom

var held = Pressed()
var requests: List<Act> = []

// Whether the prospector has the pan, as they do until the player reaches for it. Nothing else
// keeps this: the game is lent it for each frame.
pub var is_watching = true

pub live has_requests = not @requests.is_empty()

// Plays a frame of the game, with the requests that have been made since the last.
pub fn pass_to(edit game: Game, layout: Layout, entry_has_ring: Bool, seconds: F32) -> Outcome {
  game.advance(collect(layout, entry_has_ring), edit @is_watching, seconds)
}

fn collect(layout: Layout, entry_has_ring: Bool) -> Input {
  Input {
    hands: Hands { pointer: @held.at().map(uv => layout.place_at(uv)), keys: @held.keys() },
    requests: replace(edit @requests, []),
    entry_has_ring,
    layout,
  }
}

pub fn ask_for(request: Act) { @requests.push(request) }

pub fn toggle_watching() { @is_watching = not @is_watching }

fn take_hold() {
  @is_watching = false

  // A key repeats, even while there are no frames to collect it.
  if @requests.last() != some(:hold) { ask_for(:hold) }
}

pub fn press(event: PointerEvent) {
  if overlay.is_open or event.button != 0 or clicks.is_echo(event) { return }
  if zoom.is_zoomed and (event.touch or event.pen) { return }
  take_hold()
  @held.press(event.id, place_of(event))
}

pub fn drag(event: PointerEvent) {
  if is_main_button_up(event) { release(event) } else { @held.drag(event.id, place_of(event)) }
}

// While another of a mouse's buttons is down, the main one's release is reported as a move.
fn is_main_button_up(event: PointerEvent) -> Bool {
  if event.touch or event.pen { return false }
  browser.event_of(event.handle)?.as<MouseEvent>() is some(mouse) and mouse.buttons & 1 == 0
}

pub fn release(event: PointerEvent) { @held.release(event.id) }

fn place_of(event: PointerEvent) -> Vec2 {
  vec2(F32(event.x / max(event.width, 1.0)), F32(event.y / max(event.height, 1.0)))
}

pub fn press_key(event: KeyEvent) {
  if overlay.is_open or not @held.key_down(event) { return }
  event.prevent_default()
  take_hold()
}

pub fn release_key(event: KeyEvent) { @held.key_up(event) }

task let_go_when_covered {
  run while overlay.is_open

  @held = Pressed()
}

// A key or a button that's let go in another window may never be reported.
task let_go_on_blur {
  loop {
    await Window.wait_for(["blur"])
    @held = Pressed()
  }
}

// A context menu may swallow the release of a pointer that holds the pan. The menu key can ask for
// one from outside the page's elements, so this listens to the window.
task refuse_menus_while_held {
  window.on_contextmenu(event => if @held.at() is not none { event.prevent_default() })
}
