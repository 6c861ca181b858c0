// What the page's tests share: opening it, playing it and reading it.
import json
import test_tabs { BrowserTab, becomes_true, css, open_blank_tab, wait }
import ./logbook { Entry }
import ./report { Advice }
import ./weighing { Weighing }

// ## Opening the page

pub type Device = mouse | touch_screen

// The GPU is in software, so the window is small, frames are few and the scene isn't drawn, unless
// a test needs more.
pub fn open_page(
  device: Device = :mouse,
  size: (Int, Int)? = none,
  has_gpu: Bool = true,
  is_drawn: Bool = false,
) -> BrowserTab {
  tab = open_blank_tab()
  if has_gpu { tab.add_gpu() }
  if device == :touch_screen { tab.add_touch_screen() }
  tab.resize(440, 275)
  tab.set_frame_rate(10)
  tab.visit("/")
  if has_gpu { tab.set_gpu_drawing(is_drawn) }
  if size is some((width, height)) { tab.resize(width, height) }
  wait(200ms)
  tab
}

// Opens the page, and waits for the opening scoop to land.
pub fn open_settled() -> BrowserTab {
  tab = open_page()
  wait(2s)
  tab
}

// Where a place that's given in pan radii is, in the window that `open_page` opens by default.
pub fn pixel_of(x: F64, y: F64) -> (F64, F64) { (204 + x * 100, 131.5 + y * 100) }

pub fn reload(tab: BrowserTab, has_gpu: Bool = true) {
  tab.reload()
  if has_gpu { tab.set_gpu_drawing(false) }
  wait(200ms)
}

// Saves an entry, as another tab would.
pub fn store_entry(tab: BrowserTab, lot: Str, weighing: Weighing, at_second: Int = 0) {
  entry = Entry { weighing, weighed_at: Moment.from_seconds(at_second) }
  tab.store_file("logbook/{lot}", json.encode(entry).bytes)
}

// ## Playing

pub fn hold_key(tab: BrowserTab, key: Str, time: Duration) {
  tab.key_down(key)
  wait(time)
  tab.key_up(key)
}

pub fn pan_patiently(tab: BrowserTab, rounds: Int) {
  for _ in 0..rounds {
    hold_key(tab, "s", 4s)
    hold_key(tab, "right", 6s)
  }
}

// Pours with no swirl, which is quickest, until the pans can be weighed. Returns how many seconds
// that took.
pub fn pan_down(tabs: [BrowserTab]) -> ignorable Int {
  var seconds = 0
  while tabs.any(tab => tab.is_disabled("Weigh in")) {
    expect seconds < 300
    for tab in tabs { tab.key_down("right") }
    wait(6s)
    for tab in tabs { tab.key_up("right") }
    wait(2s)
    seconds += 8
  }

  seconds
}

// This goes by the keyboard, so that it's never taken for the second half of a double click.
pub fn press_button(tab: BrowserTab, button: Str) {
  tab.press_in(button, "enter")
  wait(200ms)
}

pub fn pan_for(tab: BrowserTab, stone: Str) {
  press_button(tab, "Logbook")
  press_button(tab, "Pan for the {stone}")
}

// Weighs in with the ruby, and pans on until it's in the heap. Returns the gold that was weighed.
pub fn weigh_in_then_lose_ring(tab: BrowserTab) -> ignorable Int {
  pan_down([tab])
  gold = counts(tab).gold_in_pan
  press_button(tab, "Weigh in")
  expect tab.is_visible("Rings: 1 of 5")
  tab.press("escape")

  // The heavy grains lie away from the lip, so swirling while pouring that way loses the ring.
  for round in 0..20 {
    if tab.has_text(css(".advice"), "The ring went over the lip") { break }
    expect round < 19
    tab.key_down("s")
    hold_key(tab, "left", 7s)
    tab.key_up("s")
    wait(2s)
  }

  gold
}

// Puts the mouse down at a place that's given in pan radii.
pub fn press_scene(tab: BrowserTab, x: F64, y: F64) {
  (across, down) = pixel_of(x, y)
  tab.point_at(css("canvas"), across, down)
  tab.pointer_down()
}

// Clicks whatever is under the mouse by now.
pub fn click_in_place(tab: BrowserTab) {
  tab.pointer_down()
  tab.pointer_up()
}

pub fn click_twice(tab: BrowserTab, button: Str) {
  tab.hover(button)
  click_in_place(tab)
  wait(200ms)
  click_in_place(tab)
  wait(1s)
}

// ## Reading the page

pub const throw_back_question = "Throw this pan back?"

// Gives the pan time to follow the hands, and then goes by the advice.
pub fn ends_up_tilted(tab: BrowserTab) -> Bool {
  wait(1s)
  tab.is_visible(Advice.pour.words) or tab.is_visible(Advice.refill.words)
}

// Watches until the prospector finds the next ring, and returns what the page says of it.
pub fn next_find(tab: BrowserTab) -> Text {
  expect becomes_true(300s, () => tab.is_visible("The ring is still lost."))
  expect becomes_true(300s, () => tab.is_visible(css(".ring.found")))
  tab.texts(css(".ring"))[0]
}

// The page's four counts.
pub data Counts { gold_in_pan: Int, gold_in_heap: Int, in_pan: Int, in_heap: Int }

pub const whole_load = Counts { gold_in_pan: 300, gold_in_heap: 0, in_pan: 14_000, in_heap: 0 }

pub fn counts(tab: BrowserTab) -> Counts {
  [gold_in_pan, gold_in_heap, in_pan, in_heap] = numbers(tab, css("dd")) else {
    panic("the page has four counts")
  }

  Counts { gold_in_pan, gold_in_heap, in_pan, in_heap }
}

// Each match has to be a number, with its commas.
pub fn numbers(tab: BrowserTab, target: Str) -> List<Int> {
  texts = tab.texts(target)
  found = texts.filter_map(text => text.replace(",", "").to_int())
  expect found.map(number => number.with_commas()) == texts
  found
}

// ## Reading the open logbook, newest entry first

pub fn entry_grades(tab: BrowserTab) -> List<Text> { tab.texts(css(".entries td:nth-child(1)")) }

pub fn entry_gold(tab: BrowserTab) -> List<Int> { numbers(tab, css(".entries td:nth-child(2)")) }

pub fn entry_grains(tab: BrowserTab) -> List<Int> { numbers(tab, css(".entries td:nth-child(3)")) }

pub fn entry_times(tab: BrowserTab) -> List<Text> { tab.texts(css(".entries td:nth-child(4)")) }

pub fn time_text(seconds: Int) -> Text { "{seconds / 60}:{(seconds % 60).zero_pad(2)}" }
