// What the player is pressing, and has asked for.
import shading { Vec2, vec2 }
import ./game { Input }
import ./hands { Hands, Key }
import ./layout { Layout }
import ./world { Request }

// This runs from (0, 0) to (1, 1) across the window.
var pressed_at: Vec2? = none

// Of several fingers, the last to come down holds the pan.
var pointer_id = 0

var keys: List<Key> = []
var requests: List<Request> = []

// The prospector has the pan until the player reaches for it.
pub var is_watching = true

table key_named(name: Str) -> Key? {
  "ArrowLeft"  => :left
  "ArrowRight" => :right
  "ArrowUp"    => :up
  "ArrowDown"  => :down
  "s" or "S"   => :swirl
  else         => none
}

// Hands over the requests that have been made since the last call.
pub fn collect(aspect: F32) -> Input {
  Input {
    hands: Hands { pointer: @pressed_at.map(uv => Layout(aspect).place_at(uv)), keys: @keys },
    requests: replace(edit @requests, []),
    is_watching: @is_watching,
    aspect,
  }
}

pub fn ask_for(request: Request) { @requests.push(request) }

pub fn toggle_watching() { @is_watching = not @is_watching }

pub fn press(event: PointerEvent) {
  if event.button != 0 { return }
  (@pressed_at, @pointer_id, @is_watching) = (place_of(event), event.id, false)
}

pub fn drag(event: PointerEvent) {
  if @pressed_at is not none and event.id == @pointer_id { @pressed_at = place_of(event) }
}

pub fn release(event: PointerEvent) {
  if event.id == @pointer_id { @pressed_at = none }
}

fn place_of(event: PointerEvent) -> Vec2 {
  vec2(F32(event.x / max(event.width, 1.0)), F32(event.y / max(event.height, 1.0)))
}

pub fn press_key(event: KeyEvent) {
  key = key_named(event.key) else return
  if event.ctrl or event.meta or event.alt { return }
  event.prevent_default()
  @is_watching = false
  if not @keys.has(key) { @keys.push(key) }
}

pub fn release_key(event: KeyEvent) { @keys.retain(key => key_named(event.key) != key) }

// A key that's let go in another window is never reported.
task release_keys_on_blur {
  loop {
    await Window.wait_for(["blur"])
    @keys.clear()
  }
}
