// What the player is holding down. input.stet tells it of the browser's events.
import shading { Vec2 }
import ./hands { Key }

// `at` runs from (0, 0) to (1, 1) across the window. Of several fingers, the last to come down
// holds the pan, and `pointer_id` is that one's.
pub type Pressed {
  pub readonly at: Vec2? = none,
  pub readonly keys: List<Key> = [],
  pointer_id: Int = 0,
}

pub fn Pressed.new() -> Pressed {
  claim result.at is none and result.keys.is_empty()

  Pressed {}
}

// ## Pointers

pub fn Pressed.press(edit self, id: Int, at: Vec2) {
  claim identical(self, Pressed { ..old self, at, pointer_id: id })

  (@at, @pointer_id) = (at, id)
}

spec fn Pressed.is_held_by(self, id: Int) -> Bool { @at is not none and @pointer_id == id }

// Only the pointer that holds the pan can move it.
pub fn Pressed.drag(edit self, id: Int, at: Vec2) {
  claim identical(self, if old @is_held_by(id) { Pressed { ..old self, at } } else { old self })

  if @at is not none and id == @pointer_id { @at = at }
}

// Only the pointer that holds the pan can let it go.
pub fn Pressed.release(edit self, id: Int) {
  claim identical(
    self,
    if old @is_held_by(id) { Pressed { ..old self, at: none } } else { old self },
  )

  if id == @pointer_id { @at = none }
}

// ## Keys

pub table key_named(name: Str) -> Key? {
  "ArrowLeft"  => :left
  "ArrowRight" => :right
  "ArrowUp"    => :up
  "ArrowDown"  => :down
  "s" or "S"   => :swirl
  else         => none
}

// Returns whether the key is one of the pan's. The rest are left to the browser.
pub fn Pressed.key_down(edit self, event: KeyEvent) -> Bool {
  key = key_named(event.key) else return false
  if event.ctrl or event.meta or event.alt { return false }
  @press_key(key)
  true
}

pub fn Pressed.key_up(edit self, event: KeyEvent) {
  if key_named(event.key) is some(key) { @release_key(key) }
}

pub fn Pressed.press_key(edit self, key: Key) {
  claim every other: Key { @keys.has(other) == (other == key or old @keys.has(other)) }
  claim identical(self, Pressed { ..old self, keys: @keys })

  if not @keys.has(key) { @keys.push(key) }
}

pub fn Pressed.release_key(edit self, key: Key) {
  claim every other: Key { @keys.has(other) == (other != key and old @keys.has(other)) }
  claim identical(self, Pressed { ..old self, keys: @keys })

  @keys.retain(other => other != key)
}

pub fn Pressed.release_keys(edit self) {
  claim identical(self, Pressed { ..old self, keys: [] })

  @keys.clear()
}
