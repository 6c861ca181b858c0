// What the player is holding down. input.stet tells it of the browser's events.
import shading { Vec2 }
import ./hands { Key }

// `at` runs from (0, 0) to (1, 1) across the window. Of several fingers, the last to come down
// holds the pan, and `pointer_id` is that one's. A key is kept by its code, which is its place on
// the keyboard, since its name may change while it's down.
pub type Pressed {
  pub readonly at: Vec2? = none,
  keys_by_code: Map<Text, Key> = Map(),
  pointer_id: Int = 0,
}

pub fn Pressed.new() -> Pressed {
  claim result.at is none and result.keys_by_code.is_empty()

  Pressed {}
}

// ## Pointers

pub fn Pressed.press(edit self, id: Int, at: Vec2) {
  claim identical(self, Pressed { ..old self, at, pointer_id: id })

  (@at, @pointer_id) = (at, id)
}

spec fn Pressed.is_held_by(self, id: Int) -> Bool { @at is not none and @pointer_id == id }

// Only the pointer that holds the pan can move it.
pub fn Pressed.drag(edit self, id: Int, at: Vec2) {
  claim identical(self, if old @is_held_by(id) { Pressed { ..old self, at } } else { old self })

  if @at is not none and id == @pointer_id { @at = at }
}

// Only the pointer that holds the pan can let it go.
pub fn Pressed.release(edit self, id: Int) {
  claim identical(
    self,
    if old @is_held_by(id) { Pressed { ..old self, at: none } } else { old self },
  )

  if id == @pointer_id { @at = none }
}

// ## Keys

table key_named(name: Str) -> Key? {
  "ArrowLeft"  => :left
  "ArrowRight" => :right
  "ArrowUp"    => :up
  "ArrowDown"  => :down
  "s" or "S"   => :swirl
  else         => none
}

// This is none for a key that's left to the browser. Where the letters aren't Latin, S is known by
// its place.
fn key_for(event: KeyEvent) -> Key? {
  if event.ctrl or event.meta or event.alt { return none }
  if event.code == "KeyS" and not event.key.is_ascii() { return :swirl }
  key_named(event.key)
}

pub fn Pressed.keys(self) -> List<Key> {
  claim every key: Key {
    result.has(key) == any _, held in @keys_by_code { held == key }
  }

  @keys_by_code.values()
}

// Returns whether the key is one of the pan's.
pub fn Pressed.key_down(edit self, event: KeyEvent) -> Bool {
  claim result == (key_for(event) is not none)
  claim if result { @keys_by_code.get(event.code) == key_for(event) }
  claim if event.meta { @keys_by_code.is_empty() } else { changes_only(self, old self, event.code) }
  claim identical(self, Pressed { ..old self, keys_by_code: @keys_by_code })

  // On a Mac, a key that's let go while Command is down is never reported.
  if event.meta { @keys_by_code.clear() }
  @keys_by_code[event.code] = key_for(event) else return false
  true
}

pub fn Pressed.key_up(edit self, event: KeyEvent) {
  claim not @keys_by_code.has(event.code) and changes_only(self, old self, event.code)
  claim identical(self, Pressed { ..old self, keys_by_code: @keys_by_code })

  _ = @keys_by_code.swap_remove(event.code)
}

spec fn changes_only(after: Pressed, before: Pressed, code: Text) -> Bool {
  every other: Text {
    other == code or after.keys_by_code.get(other) == before.keys_by_code.get(other)
  }
}
