// What the player is pressing at the moment.
import shading { Vec2, vec2 }
import ./hands { Hands, Key }
import ./layout { Layout }

// This runs from (0, 0) to (1, 1) across the window.
var pressed_at: Vec2? = none
var keys: List<Key> = []

table key_named(name: Str) -> Key? {
  "ArrowLeft"  => :left
  "ArrowRight" => :right
  "ArrowUp"    => :up
  "ArrowDown"  => :down
  "s" or "S"   => :swirl
  else         => none
}

pub fn hands_in(layout: Layout) -> Hands {
  Hands { pointer: @pressed_at.map(uv => layout.place_at(uv)), keys: @keys }
}

pub fn press(event: PointerEvent) {
  if event.button == 0 { @pressed_at = place_of(event) }
}

pub fn drag(event: PointerEvent) {
  if @pressed_at is not none { @pressed_at = place_of(event) }
}

pub fn release() { @pressed_at = none }

fn place_of(event: PointerEvent) -> Vec2 {
  vec2(F32(event.x / max(event.width, 1.0)), F32(event.y / max(event.height, 1.0)))
}

pub fn press_key(event: KeyEvent) {
  key = key_named(event.key) else return
  if event.ctrl or event.meta or event.alt { return }
  event.prevent_default()
  if not @keys.has(key) { @keys.push(key) }
}

pub fn release_key(event: KeyEvent) { @keys.retain(key => key_named(event.key) != key) }

// A key that's let go in another window is never reported.
task release_keys_on_blur {
  loop {
    await Window.wait_for(["blur"])
    @keys.clear()
  }
}
