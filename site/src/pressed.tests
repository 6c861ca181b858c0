import shading { vec2 }
import ./hands { Hands }
import ./pan { Grip }

fn grip_while_holding(names: [Str]) -> Grip {
  var pressed = Pressed()
  for name in names { _ = pressed.key_down(KeyEvent { key: name, code: name }) }

  Hands { keys: pressed.keys() }.grip(0)
}

// In the window, y runs down.
test "each arrow tilts the pan the way that it points" {
  expect grip_while_holding(["ArrowLeft"]) == Grip { tilt: vec2(-0.95, 0) }
  expect grip_while_holding(["ArrowRight"]) == Grip { tilt: vec2(0.95, 0) }
  expect grip_while_holding(["ArrowUp"]) == Grip { tilt: vec2(0, -0.95) }
  expect grip_while_holding(["ArrowDown"]) == Grip { tilt: vec2(0, 0.95) }
}

test "two arrows tilt toward their corner, and no more steeply than one" {
  tilt = grip_while_holding(["ArrowUp", "ArrowRight"]).tilt
  expect tilt.x == -tilt.y and tilt.x > 0 and tilt.length().is_near(0.95, 0.0001)
}

test "S swirls a level pan, with or without Shift" {
  grip = grip_while_holding([each("s", "S")])
  expect grip.tilt == Vec2.zero() and grip.offset.length() > 0.05
}

test "other keys are left to the browser" {
  expect key_named(each("", "a", "Tab", "Enter", " ", "Shift")) is none
}

test "the last finger to come down holds the pan, until that one lifts" {
  var pressed = Pressed()
  pressed.press(1, vec2(0.1, 0.1))
  pressed.press(2, vec2(0.2, 0.2))
  pressed.drag(1, vec2(0.3, 0.3))
  pressed.release(1)
  expect pressed.at() == vec2(0.2, 0.2)
  pressed.drag(2, vec2(0.4, 0.4))
  expect pressed.at() == vec2(0.4, 0.4)
  pressed.release(2)
  pressed.drag(2, vec2(0.5, 0.5))
  expect pressed.at() is none
}

type Finger = Int where 1 <= it <= 4

// A finger may move or lift without having come down, as after the focus was lost. It may come down
// twice, if its release was missed.
type Touch = down(Finger) | move(Finger) | up(Finger)

test "however fingers come and go, the latest that's still down holds the pan, where it is now" (
  touches: List<Touch>,
) {
  var pressed = Pressed(), down_since = Map<Int, Int>(), places = Map<Int, Vec2>()
  for time, touch in touches {
    place = vec2(F32(time), 0)
    match touch {
      :down(finger) => {
        pressed.press(finger, place)
        (down_since[finger], places[finger]) = (time, place)
      }
      :move(finger) => {
        pressed.drag(finger, place)
        places[finger] = place
      }
      :up(finger) => {
        pressed.release(finger)
        _ = down_since.swap_remove(finger)
      }
    }

    latest = down_since.keys().max_by(finger => down_since[finger])
    expect pressed.at() == latest.map(finger => places[finger])
  }
}

test "S is let go even if Option has changed its name by then" {
  var pressed = Pressed()
  expect pressed.key_down(KeyEvent { key: "s", code: "KeyS" })
  pressed.key_up(KeyEvent { key: "ß", code: "KeyS", alt: true })
  expect pressed.keys().is_empty()
}

test "S swirls on a keyboard whose letters aren't Latin, and O doesn't on a Dvorak one" {
  var pressed = Pressed()
  expect not pressed.key_down(KeyEvent { key: "o", code: "KeyS" })
  expect pressed.key_down(KeyEvent { key: "ы", code: "KeyS" })
  expect pressed.keys() == [:swirl]
}

// Each of these goes down if it's up, and up if it's down. Cyrillic is a choice of letters.
type Switch = s | left | right | option | command | cyrillic

table key_of(switch: Switch) -> Key? {
  :s     => :swirl
  :left  => :left
  :right => :right
  else   => none
}

// What a Mac sends when `switch` has just changed, and `down` are those that are now down.
fn event_for(switch: Switch, down: Set<Switch>) -> KeyEvent? {
  (alt, meta) = (down.has(:option), down.has(:command))
  if meta and key_of(switch) is not none and not down.has(switch) { return none }
  letter = if alt { "ß" } else if down.has(:cyrillic) { "ы" } else { "s" }
  (key, code) = match switch {
    :s => (letter, "KeyS")
    :left => ("ArrowLeft", "ArrowLeft")
    :right => ("ArrowRight", "ArrowRight")
    :option => ("Alt", "AltLeft")
    :command => ("Meta", "MetaLeft")
    :cyrillic => return none
  }

  KeyEvent { key, code, alt, meta }
}

test "however a keyboard is played, a key is held once it's pressed alone, and only while it's down" (
  switches: List<Switch>,
) {
  var pressed = Pressed(), down = Set<Switch>()
  for switch in switches {
    if down.has(switch) { _ = down.swap_remove(switch) } else { down.add(switch) }
    if event_for(switch, down) is some(event) {
      if down.has(switch) { _ = pressed.key_down(event) } else { pressed.key_up(event) }
    }

    for other in Switch.all {
      if key_of(other) is some(key) and not down.has(other) { expect not pressed.keys().has(key) }
    }

    is_alone = down.has(switch) and not down.has(:option) and not down.has(:command)
    if key_of(switch) is some(key) and is_alone { expect pressed.keys().has(key) }
  }
}
