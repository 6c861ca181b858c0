// The second half of a double click, its echo, would land on whatever the first half opened or
// uncovered. So an echo is stopped before any button or dialog hears it.
import browser

const echo_ms = 500.0
const echo_pixels = 30.0

data Click { x: F64, y: F64, ms: F64 }

// This goes by when it happened, since a busy page may hear of it much later.
fn click_of(event: PointerEvent) -> Click {
  Click { x: event.client_x, y: event.client_y, ms: event.time_stamp }
}

// The window hears every click, though one on a dialog's backdrop may reach no handler. The times
// of its events don't follow a test's clock, so this goes by when one was heard.
fn heard(event: MouseEvent) -> Click {
  Click { x: event.client_x, y: event.client_y, ms: window.performance.now() }
}

// The recent clicks that opened or closed something.
var guarded: List<Click> = []

// The latest click that counted, unless a key has acted since.
var latest: Click? = none

// Where the click that's under way began, which decides for all of it.
var press: Click? = none

live is_ignored = @press is some(click) and follows_any(click, @guarded)

fn follows_any(click: Click, earlier: [Click]) -> Bool {
  earlier.any(first => {
    (across, down) = (click.x - first.x, click.y - first.y)
    click.ms - first.ms <= echo_ms and across * across + down * down <= echo_pixels * echo_pixels
  })
}

pub fn is_echo(event: PointerEvent) -> Bool { follows_any(click_of(event), @guarded) }

// The window has heard this press already, but not when it happened.
pub fn time_press(event: PointerEvent) { @press = click_of(event) }

// Call this when something has opened or closed.
pub fn guard_latest() {
  click = @latest.take() else return
  @guarded.retain(earlier => click.ms - earlier.ms <= echo_ms)
  @guarded.push(click)
}

fn stop_if_ignored(event: Event) {
  if not @is_ignored { return }
  event.stop_immediate_propagation()
  event.prevent_default()
}

fn hear_click(event: MouseEvent) {
  // A key's click has no count.
  if event.detail == 0 { @latest = none } else { stop_if_ignored(event) }
  @press = none
}

task ignore_echoes {
  window.on_pointerdown(event => @press = heard(event), capture: true)
  window.on_pointerup(event => if not @is_ignored { @latest = heard(event) }, capture: true)

  // This is the event that would move the focus.
  window.on_mousedown(event => stop_if_ignored(event), capture: true)
  window.on_click(event => hear_click(event), capture: true)
  window.on_keydown(event => if event.key == "Escape" { @latest = none }, capture: true)
}
