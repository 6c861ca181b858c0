// These play the page until its pan can be weighed.
import json
import test_tabs { BrowserTab, becomes_true, css, open_blank_tab, role, wait }
import ./page_helpers { click_twice }

with test_tabs

fn open_river() -> BrowserTab {
  tab = open_blank_tab()
  tab.add_gpu()
  tab.resize(640, 400)
  tab.set_frame_rate(10)
  tab.visit("/")
  tab.set_gpu_drawing(false)
  wait(200ms)
  tab
}

// The gold in the pan and in the heap, and then the grains in each.
fn ledger(tab: BrowserTab) -> List<Text> { tab.texts(css("dd")) }

fn hold_key(tab: BrowserTab, key: Str, time: Duration) {
  tab.key_down(key)
  wait(time)
  tab.key_up(key)
}

// Pours with no swirl, which is quickest, and returns how many seconds that took.
fn pan_down(tabs: [BrowserTab]) -> Int {
  var seconds = 0
  while tabs.any(tab => tab.is_disabled("Weigh in")) {
    expect seconds < 300
    for tab in tabs { tab.key_down("right") }
    wait(6s)
    for tab in tabs { tab.key_up("right") }
    wait(2s)
    seconds += 8
  }

  seconds
}

fn press(tab: BrowserTab, button: Str) {
  tab.press_in(button, "enter")
  wait(200ms)
}

fn column(tab: BrowserTab, number: Int) -> List<Text> {
  tab.texts(css(".entries td:nth-child({number})"))
}

fn seconds_of(time: Str) -> Int? {
  (minutes, seconds) = time.cut(':')
  (try minutes.to_int()) * 60 + (try (try seconds).to_int())
}

const ring_question = "Weigh in without the ring?"

test "a weigh-in shows what's in the pan, and a second replaces it, asking if the ring would go" {
  set_time_limit(600s)
  tab = open_river()
  expect tab.is_visible("Target for a weigh-in: under 2,000 grains") and tab.count(css(".met")) == 0
  seconds = pan_down([tab])
  before = ledger(tab)
  expect tab.has_text(css(".ring"), "Found: a ruby ring")
  expect tab.has_text(css(".advice"), "light enough to weigh in") and tab.is_visible(css(".met"))
  press(tab, "Weigh in")
  expect ledger(tab) == before and column(tab, 2) == [before[0]] and column(tab, 3) == [before[2]]
  time = column(tab, 4)[0]
  expect seconds_of(time) == seconds and tab.count(css(".tray .jewel")) == 1
  expect tab.texts(css(".result p"))
    == ["Careless", "{before[0]} gold in {before[2]} grains, after {time}"]
  expect tab.name_of(css(".result .jewel")) == "ruby ring" and tab.count(role(:alert)) == 0

  // With the ring still in the pan, there's nothing to ask.
  tab.press("escape")
  press(tab, "Weigh in")
  expect column(tab, 3) == [before[2]] and tab.is_visible("Rings: 1 of 5")

  // The heavy grains lie away from the lip, so swirling while pouring that way loses the ring.
  tab.press("escape")
  for round in 0..20 {
    if tab.has_text(css(".advice"), "The ring went over the lip") { break }
    expect round < 19
    tab.key_down("s")
    hold_key(tab, "left", 7s)
    tab.key_up("s")
    wait(2s)
  }

  // It asks even though another entry has that ring, and a no changes nothing.
  weighing = Weighing { gold: 0, grains: 1, ring: :ruby, seconds: 90, is_helped: false }
  other = json.encode(Entry { weighing, weighed_at: Moment.from_seconds(0) })
  tab.store_file("logbook/other", other.bytes)
  for key in ["enter", "escape"] {
    press(tab, "Weigh in")
    expect tab.is_visible(ring_question) and tab.is_focused("Keep panning")
    behind = ledger(tab)
    hold_key(tab, "left", 3s)
    expect ledger(tab) == behind
    tab.press(key)
    press(tab, "Logbook")
    expect column(tab, 2) == [before[0], "0"] and tab.count(css(".entries .jewel")) == 2
    tab.press("escape")
    press(tab, "New gravel")
    expect tab.is_visible("Throw this pan back?")
    tab.press("escape")
  }

  tab.store_file("logbook/other", none)
  after = ledger(tab)
  click_twice(tab, "Weigh in")
  click_twice(tab, "Weigh it anyway")
  expect column(tab, 1) == ["Careless Best"] and column(tab, 2) == [after[0]]
  expect tab.texts(css(".total p")) == [after[0]] and tab.count(css(".tray .vacant")) == 5

  // The entry has no ring to lose now.
  tab.press("escape")
  press(tab, "Weigh in")
  expect tab.is_visible("Rings: 0 of 5")

  // There's no unweighed work to ask about, and the next gravel has no entry until it's weighed.
  click_twice(tab, "Close")
  press(tab, "New gravel")
  expect tab.count(role(:dialog)) == 0 and tab.is_disabled("Weigh in")
  hold_key(tab, "s", 1s)
  press(tab, "New gravel")
  press(tab, "Throw it back")
  press(tab, "Logbook")
  expect column(tab, 2) == [after[0]] and tab.count(css(".result")) == 0
}

test "a minute in the logbook lets go of the pan, moves no grain and isn't timed" {
  set_time_limit(600s)
  tab = open_river()
  tab.key_down("right")
  wait(3s)
  press(tab, "Logbook")
  before = ledger(tab)
  hold_key(tab, "s", 59s)
  tab.key_up("right")
  wait(1s)
  expect ledger(tab) == before and tab.has_text(css(".advice"), "The water takes")
  tab.press("escape")
  wait(1s)
  expect tab.has_text(css(".advice"), "Drag in circles")
  seconds = pan_down([tab])
  press(tab, "Weigh in")
  expect seconds_of(column(tab, 4)[0]) == 4 + seconds
}

test "two tabs weigh in at the same moment, and after a reload each shows both entries" {
  set_time_limit(600s)
  tabs = [open_river(), open_river()]
  hold_key(tabs[0], "s", 3s)
  _ = pan_down(tabs)
  loads = tabs.map(tab => ledger(tab)[2])
  expect loads[0] != loads[1]
  for tab in tabs { tab.click("Weigh in") }
  wait(200ms)
  shown = column(tabs[0], 3)
  expect shown.sorted() == loads.sorted() and column(tabs[1], 3) == shown
  for tab in tabs {
    tab.reload()
    tab.set_gpu_drawing(false)
    press(tab, "Logbook")
    expect column(tab, 3) == shown
  }
}

test "a weigh-in is the newest, even if an earlier visit's clock was ahead" {
  set_time_limit(600s)
  tab = open_river()
  weighing = Weighing { gold: 1, grains: 1, ring: none, seconds: 90, is_helped: false }
  earlier = Entry { weighing, weighed_at: Moment.from_seconds(4_000_000_000) }
  tab.store_file("logbook/earlier", json.encode(earlier).bytes)
  tab.reload()
  tab.set_gpu_drawing(false)
  wait(200ms)
  _ = pan_down([tab])
  press(tab, "Weigh in")
  expect column(tab, 3) == [ledger(tab)[2], "1"]
}

test "with the storage full, the logbook has its entry and says that it isn't saved, until it is" {
  set_time_limit(600s)
  tab = open_river()
  tab.set_storage_full(true)
  _ = pan_down([tab])
  first = ledger(tab)[2]
  press(tab, "Weigh in")
  expect column(tab, 3) == [first] and tab.has_text(role(:alert), "isn’t saved")
  tab.press("escape")
  press(tab, "New gravel")
  press(tab, "Logbook")
  expect column(tab, 3) == [first] and tab.has_text(role(:alert), "isn’t saved")

  tab.press("escape")
  tab.set_storage_full(false)
  _ = pan_down([tab])
  second = ledger(tab)[2]
  press(tab, "Weigh in")
  expect tab.count(role(:alert)) == 0
  tab.reload()
  tab.set_gpu_drawing(false)
  press(tab, "Logbook")
  expect column(tab, 3) == [second, first]
}

test "the prospector hands back a pan that the player has swirled, and writes nothing" {
  set_time_limit(600s)
  tab = open_river()
  hold_key(tab, "s", 1s)
  tab.click("Just watch")
  for _ in 0..300 {
    wait(1s)
    if tab.is_visible("Just watch") { break }
    expect tab.is_disabled("Weigh in")
  }

  expect tab.is_enabled("Weigh in") and tab.count(css(".fingertip")) == 0
  press(tab, "Logbook")
  expect tab.has_text(css(".invitation"), "No pans yet")
  tab.press("escape")
  press(tab, "Weigh in")
  expect tab.has_text(css(".result"), "Helped") and tab.texts(css(".best p")) == ["None yet"]
}

// ## Panning for a missing ring

fn pan_for(tab: BrowserTab, stone: Str) {
  press(tab, "Logbook")
  press(tab, "Pan for the {stone}")
}

const whole_load: List<Text> = ["300", "0", "14,000", "0"]

test "a ring that's chosen while watching is the player's to find, and fills its place" {
  set_time_limit(600s)
  tab = open_river()
  wait(20s)
  expect ledger(tab) != whole_load
  pan_for(tab, "diamond")
  expect tab.count(role(:dialog)) == 0
  wait(10s)
  expect tab.is_visible("Just watch") and tab.count(css(".fingertip")) == 0
  expect ledger(tab) == whole_load and tab.is_visible("The ring is still lost.")
  press(tab, "Logbook")
  expect tab.has_text(css(".invitation"), "No pans yet") and tab.count(css(".tray button")) == 5

  // Pouring with no swirl would wash this ring over the lip.
  tab.press("escape")
  var seconds = 10
  while tab.is_disabled("Weigh in") {
    expect seconds < 300
    hold_key(tab, "s", 2s)
    hold_key(tab, "right", 6s)
    seconds += 8
  }

  press(tab, "Weigh in")
  expect tab.name_of(css(".entries .jewel")) == "diamond ring"
  expect seconds_of(column(tab, 4)[0]) == seconds and column(tab, 1) == ["Hasty Best"]
  expect tab.name_of(css(".tray .jewel")) == "diamond ring"
  expect tab.texts(css(".tray q")) == ["Don’t lose this one, Albert"]
  expect tab.count(css(".tray button")) == 4 and not tab.is_visible("Pan for the diamond")
}

test "a ring that's chosen straight after a weigh-in gets an entry of its own" {
  set_time_limit(600s)
  tab = open_river()
  _ = pan_down([tab])
  first = ledger(tab)[0]
  press(tab, "Weigh in")

  // The focus goes back to Weigh in, which is then disabled, and the keys have to work anyway.
  press(tab, "Pan for the emerald")
  expect tab.count(role(:dialog)) == 0 and tab.is_disabled("Weigh in")
  _ = pan_down([tab])
  second = ledger(tab)[0]
  press(tab, "Weigh in")
  expect column(tab, 2) == [second, first]
  expect tab.name_of(css(".entries tr:has(td):not(:has(+ tr td)) .jewel")) == "ruby ring"
  expect tab.name_of(css(".entries tr:has(+ tr td) .jewel")) == "emerald ring"
  total = [first, second].sum(gold => gold.to_int() else panic("not a count"))
  expect tab.texts(css(".total p")) == ["{total}"]
}

// Watches until the prospector finds the next ring, and returns what the page says of it.
fn next_find(tab: BrowserTab) -> Text {
  expect becomes_true(300s, () => tab.is_visible("The ring is still lost."))
  expect becomes_true(300s, () => tab.is_visible(css(".ring.found")))
  tab.texts(css(".ring"))[0]
}

test "the prospector finds a chosen ring, moves on to another and writes nothing" {
  set_time_limit(600s)
  tab = open_river()
  pan_for(tab, "sapphire")
  press(tab, "Just watch")
  expect next_find(tab).contains("a sapphire ring")
  expect next_find(tab).contains("an amethyst ring")
  press(tab, "Logbook")
  expect tab.has_text(css(".invitation"), "No pans yet") and tab.count(css(".tray button")) == 5
}

test "new gravel after a chosen ring has another" {
  set_time_limit(600s)
  tab = open_river()
  pan_for(tab, "sapphire")
  press(tab, "New gravel")
  expect tab.count(role(:dialog)) == 0
  press(tab, "Just watch")
  expect next_find(tab).contains("an amethyst ring")
}

test "choosing a ring asks about unweighed work, and only a yes to that question brings it" {
  set_time_limit(600s)
  tab = open_river()
  hold_key(tab, "right", 4s)
  press(tab, "Just watch")
  pan_for(tab, "diamond")
  before = ledger(tab)
  expect tab.is_visible("Throw this pan back?") and tab.count(css(".logbook")) == 0
  press(tab, "Keep panning")
  expect tab.count(role(:dialog)) == 0 and tab.is_visible("Take the pan")
  expect before != whole_load and not tab.has_text(css(".advice"), "Gravel from the river")

  is_chosen_again = each(false, true)
  if is_chosen_again { pan_for(tab, "emerald") } else { press(tab, "New gravel") }
  press(tab, "Throw it back")
  expect tab.has_text(css(".advice"), "Gravel from the river")
  expect tab.is_visible("Just watch") == is_chosen_again
  if is_chosen_again { press(tab, "Just watch") }
  expect next_find(tab).contains(if is_chosen_again { "an emerald" } else { "a sapphire" })
}

// ## Presses that come before the game has answered another

// The button may be disabled by now.
fn try_click(tab: BrowserTab, button: Str) {
  if tab.is_enabled(button) { tab.click(button) }
}

fn try_without_gpu_then_open_logbook(tab: BrowserTab, button: Str) {
  tab.lose_gpu(missing_for: 1s)
  wait(300ms)
  try_click(tab, button)
  wait(700ms)
  tab.click("Logbook")
  wait(5s)
}

test "New gravel, tried while the GPU was away, isn't answered in place of a chosen diamond" {
  set_time_limit(600s)
  tab = open_river()
  hold_key(tab, "right", 4s)
  try_without_gpu_then_open_logbook(tab, "New gravel")
  press(tab, "Pan for the diamond")
  wait(1s)
  press(tab, "Throw it back")
  press(tab, "Just watch")
  expect next_find(tab).contains("a diamond ring")
}

test "nor is Weigh in" {
  set_time_limit(600s)
  tab = open_river()
  _ = pan_down([tab])
  try_without_gpu_then_open_logbook(tab, "Weigh in")
  press(tab, "Pan for the diamond")
  expect tab.count(css(".logbook")) == 0
  press(tab, "Throw it back")
  press(tab, "Logbook")
  expect tab.has_text(css(".invitation"), "No pans yet")
  tab.press("escape")
  press(tab, "Just watch")
  expect next_find(tab).contains("a diamond ring")
}

// test/one_frame.mjs tries this with presses that come within a frame.
test "a press that the game hasn't answered doesn't come back when the logbook closes" {
  set_time_limit(600s)
  tab = open_river()
  hold_key(tab, "s", 1s)
  try_without_gpu_then_open_logbook(tab, "New gravel")
  expect tab.count(role(:dialog)) == 1
  press(tab, "Close")
  expect tab.count(role(:dialog)) == 0
  press(tab, "New gravel")
  expect tab.is_visible("Throw this pan back?")
}

test "while the GPU is away only Logbook can be pressed, and a yes still brings the chosen ring" {
  set_time_limit(600s)
  tab = open_river()
  hold_key(tab, "right", 4s)
  pan_for(tab, "diamond")
  tab.lose_gpu(missing_for: 1s)
  wait(100ms)
  press(tab, "Throw it back")
  expect tab.texts(css(".controls button:enabled")) == ["Logbook"]
  press(tab, "Logbook")
  wait(3s)
  expect tab.has_text(css(".advice"), "Gravel from the river")
  press(tab, "Close")
  press(tab, "Just watch")
  expect next_find(tab).contains("a diamond ring")
}
