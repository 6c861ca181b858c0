// What the player is holding down. input.stet tells it of the browser's events.
import shading { Vec2 }
import ./hands { Key }

// A finger, a pen or the mouse. `at` runs from (0, 0) to (1, 1) across the window.
data Pointer { id: Int, at: Vec2 }

// `pointers` are those that are down, in the order that they came down. A key is kept by its code,
// which is its place on the keyboard, since its name may change while it's down.
pub type Pressed { pointers: List<Pointer> = [], keys_by_code: Map<Text, Key> = Map() }

pub fn Pressed.new() -> Pressed {
  claim result.pointers.is_empty() and result.keys_by_code.is_empty()

  Pressed {}
}

// ## Pointers

// Where the pan is held, which is by the latest pointer that's still down.
pub fn Pressed.at(self) -> Vec2? {
  claim (result is none) == @pointers.is_empty()
  claim if result is some(at) { identical(at, @pointers[@pointers.size - 1].at) }

  @pointers.last()?.at
}

spec fn Pressed.pointers_but(self, id: Int) -> [Pointer] {
  @pointers.filter(pointer => pointer.id != id)
}

pub fn Pressed.press(edit self, id: Int, at: Vec2) {
  claim identical(@pointers, old @pointers_but(id) + [Pointer { id, at }])
  claim identical(@at(), some(at))
  claim identical(self, Pressed { ..old self, pointers: @pointers })

  // It's still listed if its last release was missed.
  @release(id)
  @pointers.push(Pointer { id, at })
}

// Every pointer that's down is followed, since it may have to take over. Moving doesn't change its
// turn, or put it down.
pub fn Pressed.drag(edit self, id: Int, at: Vec2) {
  claim @pointers.size == old @pointers.size
  claim every index, was in old @pointers {
    identical(@pointers[index], if was.id == id { Pointer { id, at } } else { was })
  }

  claim identical(self, Pressed { ..old self, pointers: @pointers })

  for edit pointer in @pointers {
    if pointer.id == id { pointer.at = at }
  }
}

pub fn Pressed.release(edit self, id: Int) {
  claim identical(@pointers, old @pointers_but(id))
  claim identical(self, Pressed { ..old self, pointers: @pointers })

  // What has let go can't hold the pan, and the pan isn't dropped while anything else is down.
  claim every pointer in @pointers { pointer.id != id }
  claim (@at() is none) == every pointer in old @pointers { pointer.id == id }

  @pointers.retain(pointer => pointer.id != id)
}

// ## Keys

table key_named(name: Str) -> Key? {
  "ArrowLeft"  => :left
  "ArrowRight" => :right
  "ArrowUp"    => :up
  "ArrowDown"  => :down
  "s" or "S"   => :swirl
  else         => none
}

// This is none for a key that's left to the browser. Where the letters aren't Latin, S is known by
// its place.
fn key_for(event: KeyEvent) -> Key? {
  if event.ctrl or event.meta or event.alt { return none }
  if event.code == "KeyS" and not event.key.is_ascii() { return :swirl }
  key_named(event.key)
}

pub fn Pressed.keys(self) -> List<Key> {
  claim every key: Key {
    result.has(key) == any _, held in @keys_by_code { held == key }
  }

  @keys_by_code.values()
}

// Returns whether the key is one of the pan's.
pub fn Pressed.key_down(edit self, event: KeyEvent) -> Bool {
  claim result == (key_for(event) is not none)
  claim if result { @keys_by_code.get(event.code) == key_for(event) }
  claim if event.meta { @keys_by_code.is_empty() } else { changes_only(self, old self, event.code) }
  claim identical(self, Pressed { ..old self, keys_by_code: @keys_by_code })

  // On a Mac, a key that's let go while Command is down is never reported.
  if event.meta { @keys_by_code.clear() }
  @keys_by_code[event.code] = key_for(event) else return false
  true
}

pub fn Pressed.key_up(edit self, event: KeyEvent) {
  claim not @keys_by_code.has(event.code) and changes_only(self, old self, event.code)
  claim identical(self, Pressed { ..old self, keys_by_code: @keys_by_code })

  _ = @keys_by_code.swap_remove(event.code)
}

spec fn changes_only(after: Pressed, before: Pressed, code: Text) -> Bool {
  every other: Text {
    other == code or after.keys_by_code.get(other) == before.keys_by_code.get(other)
  }
}
