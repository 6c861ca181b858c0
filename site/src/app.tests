import test_tabs { BrowserTab, TestColor, becomes_true, css, open_blank_tab, open_tab, wait }
import ./layout { Layout }
import ./report { Advice }
import ./scene/leaves
import ./scene/trout

with test_tabs

// In a window of this size the pan's radius is 100 pixels, and its middle is at (204, 131.5).
fn open_and_watch() -> BrowserTab {
  tab = open_blank_tab()
  tab.add_gpu()
  tab.resize(440, 275)
  tab.set_frame_rate(10)
  tab.visit("/")
  wait(300ms)
  tab
}

fn open_river() -> BrowserTab {
  tab = open_and_watch()
  tab.click("Take the pan")
  tab
}

// The color at a place that's given in pan radii.
fn color_at(tab: BrowserTab, x: F64, y: F64) -> TestColor {
  tab.color_at(css("canvas"), 204 + x * 100, 131.5 + y * 100)
}

fn is_river(color: TestColor) -> Bool { color.g > color.r and color.g > 30 }

fn is_sand(color: TestColor) -> Bool { color.r > color.g > color.b + 15 }

test "the river runs past a sandbar, and is drawn again after the GPU is lost" {
  set_time_limit(600s)
  tab = open_river()
  expect is_river(color_at(tab, -1.5, 0.5)) and is_sand(color_at(tab, 2.25, 0.5))
  tab.lose_gpu(missing_for: 1s)
  wait(2500ms)
  expect is_river(color_at(tab, -1.5, 0.5)) and is_sand(color_at(tab, 2.25, 0.5))
}

fn is_leaf(color: TestColor) -> Bool { color.r >= color.g and color.r > color.b + 25 }

// Even in the shade, a trout is less green than the river.
fn is_trout(color: TestColor) -> Bool { color.r >= color.g and color.r > 70 }

test "a trout and a leaf are in the water upstream" {
  set_time_limit(600s)
  tab = open_river()
  (fish, leaf) = (trout.place_of(0, Layout(1.6), 0.3), leaves.place_of(6, Layout(1.6), 0.3))
  expect count_near(tab, F64(fish.x), F64(fish.y), is_trout) >= 3
  expect count_near(tab, F64(leaf.x), F64(leaf.y), is_leaf) >= 8
  pass_time(tab, 4s)
  expect count_near(tab, F64(fish.x), F64(fish.y), is_trout) < 3
  expect count_near(tab, F64(leaf.x), F64(leaf.y), is_leaf) < 3
}

fn is_enamel(color: TestColor) -> Bool { color.b > color.g + 15 and color.g > color.r }

fn is_copper(color: TestColor) -> Bool { color.r > color.g + 25 and color.g > color.b }

fn is_spray(color: TestColor) -> Bool { color.b > 110 and color.b > color.r }

fn press_at(tab: BrowserTab, x: F64, y: F64) {
  tab.point_at(css("canvas"), 204 + x * 100, 131.5 + y * 100)
  tab.pointer_down()
}

// Lets time pass without drawing, which is slow in a test, and then draws.
fn pass_time(tab: BrowserTab, time: Duration) {
  tab.set_gpu_drawing(false)
  wait(time)
  tab.set_gpu_drawing(true)
  wait(200ms)
}

test "the pan has a blue wall and a copper rim, follows the pointer and spills toward it" {
  set_time_limit(600s)
  tab = open_river()
  pass_time(tab, 1s)
  expect is_enamel(color_at(tab, 0, 0.96)) and is_copper(color_at(tab, -1.04, 0))
  expect count_near(tab, 1.1, 0, is_spray) < 5
  press_at(tab, 1.3, 0)
  pass_time(tab, 1s)
  expect is_river(color_at(tab, -1.04, 0)) and is_copper(color_at(tab, -0.82, 0))
  expect count_near(tab, 1.1, 0, is_spray) >= 12
}

fn is_quartz(color: TestColor) -> Bool { min(color.r, color.g) > 140 and color.b > 130 }

// How many of 25 pixels around a place have a kind of color.
fn count_near(tab: BrowserTab, x: F64, y: F64, matches: fn(TestColor) -> Bool) -> Int {
  var count = 0
  for k in 0..25 {
    if matches(color_at(tab, x + F64(k % 5 - 2) * 0.03, y + F64(k / 5 - 2) * 0.03)) { count += 1 }
  }

  count
}

test "tilting moves gravel from the pan to the sandbar" {
  set_time_limit(600s)
  tab = open_river()
  pass_time(tab, 3s)
  expect count_near(tab, 0, 0, is_quartz) >= 5
  expect count_near(tab, 1.72, 0.26, is_quartz) == 0
  tab.key_down("right")
  pass_time(tab, 6s)
  expect count_near(tab, 1.72, 0.26, is_quartz) >= 5
}

fn is_gold(color: TestColor) -> Bool { color.r > 170 and color.g > 110 and color.r > color.b + 90 }

fn is_black_sand(color: TestColor) -> Bool { max(color.r, color.b) < 75 and color.b < color.r + 20 }

fn hold_key(tab: BrowserTab, key: Str, time: Duration) {
  tab.key_down(key)
  wait(time)
  tab.key_up(key)
}

fn pan_patiently(tab: BrowserTab, rounds: Int) {
  for _ in 0..rounds {
    hold_key(tab, "s", 4s)
    hold_key(tab, "right", 6s)
  }
}

// The x of each pixel that has a kind of color, from left to right along five rows of the pan.
fn places_across(tab: BrowserTab, matches: fn(TestColor) -> Bool) -> List<F64> {
  places = List.filled_by(375, k => (F64(k / 5) * 0.02 - 0.65, F64(k % 5 - 2) * 0.08))
  places.filter(((x, y)) => matches(color_at(tab, x, y))).map(place => place.0)
}

test "as the load thins, gold and black sand show on the side away from the lip" {
  set_time_limit(600s)
  tab = open_river()
  tab.set_gpu_drawing(false)
  pan_patiently(tab, 4)
  pass_time(tab, 1s)
  (gold, black_sand, quartz) =
    (places_across(tab, is_gold), places_across(tab, is_black_sand), places_across(tab, is_quartz))
  expect gold.size >= 5 and black_sand.size >= 13 and quartz.size >= 13
  expect max(gold[gold.size / 2], black_sand[black_sand.size / 2]) < quartz[quartz.size / 2]
  expect is_enamel(color_at(tab, -0.7, 0))
}

test "the side view shows water over gravel" {
  set_time_limit(600s)
  tab = open_river()
  expect tab.is_visible("From the side")
  water = color_at(tab, 2.1, -0.95)
  expect water.b > 120 and water.r < 80
  expect count_near(tab, 1.72, -0.84, color => color.r > 90) >= 10
}

// The gold in the pan and in the heap, and then the grains in each.
fn ledger(tab: BrowserTab) -> List<Int> {
  tab.texts(css("dd")).map(text => text.replace(",", "").to_int() else panic("not a count"))
}

test "the ledger follows a pour, a scoop and new gravel" {
  set_time_limit(600s)
  tab = open_river()
  tab.set_gpu_drawing(false)
  hold_key(tab, "s", 4s)
  expect tab.texts(css("dt"))
    == ["Gold in the pan", "Gold in the heap", "Grains in the pan", "Grains in the heap"]
  expect tab.texts(css("dd")) == ["300", "0", "14,000", "0"]
  expect tab.is_visible("It’s loose. Drag past the rim and hold, to pour off the top.")
  expect tab.is_disabled("Scoop the heap")

  hold_key(tab, "down", 5s)
  wait(2s)
  poured = ledger(tab)
  expect 200 < poured[3] < 2000 and poured[2] + poured[3] == 14_000
  tab.click("Scoop the heap")
  wait(2s)
  expect ledger(tab) == [300, 0, 14_000, 0]

  tab.click("New gravel")
  wait(200ms)
  tab.click("Throw it back")
  wait(200ms)
  expect ledger(tab)[3] > 2000
  expect tab.is_visible("Gravel from the river. Somewhere in it is a lost ring.")
}

fn is_amethyst(color: TestColor) -> Bool { color.b > color.r + 20 and color.r > color.g + 30 }

// Looks all over the pan, at places that are closer together than the ring's stone is wide.
fn shows_amethyst(tab: BrowserTab) -> Bool {
  places = List.filled_by(61 * 61, k => (F64(k / 61 - 30) * 0.03, F64(k % 61 - 30) * 0.03))
  places.any(((x, y)) => x * x + y * y < 0.81 and is_amethyst(color_at(tab, x, y)))
}

fn scoop_if_told_to(tab: BrowserTab) {
  if tab.is_visible(Advice.rescoop.words) { tab.click("Scoop the heap") }
}

// Swirls and pours in turn, and stops within half a second of the find.
fn pan_until_found(tab: BrowserTab) {
  for tick in 0..600 {
    if tab.is_visible("There it is!") { break }
    expect tab.is_visible("The ring is still lost.")
    scoop_if_told_to(tab)
    hold_key(tab, if tick % 20 < 8 { "s" } else { "right" }, 500ms)
  }

  expect tab.is_visible("There it is!")
}

// This doesn't depend on when or where the ring turns up, so the physics can be retuned.
test "patient panning finds the ring, which is shown large and then lies in the pan" {
  set_time_limit(600s)
  tab = open_river()
  expect not shows_amethyst(tab)

  // A test's third deposit has the amethyst, whose color can't be mistaken for a garnet's.
  tab.set_gpu_drawing(false)
  for _ in 0..2 { tab.click("New gravel") }
  pan_until_found(tab)
  pass_time(tab, 2s)
  expect tab.texts(css(".ring")) == ["Found: an amethyst ring, engraved Worth more than the claim"]
  expect is_gold(color_at(tab, -0.33, 0)) and is_gold(color_at(tab, 0, 0.29))
  expect not is_gold(color_at(tab, 0, 0))
  expect count_near(tab, 0.14, -0.35, is_amethyst) >= 13

  // The large picture is gone within one round, but gravel may hide the stone for a few more.
  var rounds = 0
  loop {
    rounds += 1
    expect rounds <= 12
    tab.set_gpu_drawing(false)
    scoop_if_told_to(tab)
    pan_patiently(tab, 1)
    pass_time(tab, 1s)
    if shows_amethyst(tab) { break }
  }
}

test "the prospector pans until the player touches the pan, and can be asked back" {
  set_time_limit(600s)
  tab = open_and_watch()
  tab.set_gpu_drawing(false)
  wait(10s)
  expect ledger(tab)[3] > 100 and tab.count(css(".fingertip")) == 1
  press_at(tab, 0, 0)
  tab.pointer_up()
  wait(2s)
  before = ledger(tab)
  wait(8s)
  expect ledger(tab) == before and tab.count(css(".fingertip")) == 0
  tab.click("Just watch")
  wait(200ms)
  expect tab.count(css(".fingertip")) == 1
}

test "the water spills on the side of the arrow that's held, and no other" {
  set_time_limit(600s)
  tab = open_river()
  pass_time(tab, 2s)
  arrows = [("left", -1.05, 0.0), ("up", 0.0, -1.05), ("right", 1.05, 0.0), ("down", 0.0, 1.05)]
  for (held, _, _) in arrows {
    tab.key_down(held)
    pass_time(tab, 1500ms)
    spilling = arrows.filter(((_, x, y)) => count_near(tab, x, y, is_spray) >= 10)
    expect spilling.map(arrow => arrow.0) == [held]
    tab.key_up(held)
    tab.set_gpu_drawing(false)
    wait(1s)
  }
}

// Opens the page without drawing it, and waits for the opening scoop to land.
fn open_unseen() -> BrowserTab {
  tab = open_and_watch()
  tab.set_gpu_drawing(false)
  wait(2s)
  tab
}

// Gives the pan time to follow the hands, and then goes by the advice.
fn ends_up_tilted(tab: BrowserTab) -> Bool {
  wait(1s)
  tab.is_visible(Advice.pour.words) or tab.is_visible(Advice.refill.words)
}

test "a key takes the pan, and holds it until it's let go or the window loses the focus" {
  set_time_limit(600s)
  tab = open_unseen()
  tab.press("a")
  for modifier in ["ctrl", "alt", "meta"] { tab.press("{modifier}+s") }
  expect tab.is_visible("Take the pan")

  tab.key_down("left")
  expect tab.is_visible("Just watch") and ends_up_tilted(tab)
  tab.key_repeat("left")
  tab.press("s")
  expect ends_up_tilted(tab)
  tab.key_up("left")
  expect not ends_up_tilted(tab)

  tab.key_down("left")
  expect ends_up_tilted(tab)
  tab.hide()
  tab.show()
  expect not ends_up_tilted(tab)
}

// On a Mac, a key that's let go while Command is down is never reported.
test "Command lets go of a held key" {
  set_time_limit(600s)
  tab = open_unseen()
  tab.key_down("left")
  expect ends_up_tilted(tab)
  tab.key_down("meta")
  tab.key_up("meta")
  expect not ends_up_tilted(tab)
}

test "a drag lets go of the pan when the window loses the focus" {
  set_time_limit(600s)
  tab = open_unseen()
  press_at(tab, 1.3, 0)
  expect ends_up_tilted(tab)
  tab.hide()
  tab.show()
  expect not ends_up_tilted(tab)
}

test "losing the GPU loses no grain, and doesn't start the game again" {
  set_time_limit(600s)
  tab = open_unseen()
  hold_key(tab, "right", 5s)
  wait(2s)
  before = ledger(tab)
  expect before[3] > 100
  tab.lose_gpu(missing_for: 3s)
  expect becomes_true(3s, () => tab.is_visible("This page needs WebGPU."))
  expect becomes_true(5s, () => tab.is_visible("Scoop the heap"))
  wait(1s)
  expect ledger(tab) == before
}

test "whichever part of a GPU's absence the tab is hidden for, the same game goes on" {
  set_time_limit(600s)
  tab = open_unseen()
  hold_key(tab, "right", 3s)
  wait(5s)
  before = ledger(tab)
  expect before[3] > 0

  // Each bit hides the tab for one of these: the loss, the search for a GPU, and its return.
  for hidden in 0..8 {
    for stage in 0..3 {
      if (hidden >> stage) & 1 == 1 { tab.hide() } else { tab.show() }
      if stage == 0 { tab.lose_gpu(missing_for: 3s) }
      wait(1700ms)
    }

    tab.show()
    wait(200ms)
    expect ledger(tab) == before
  }

  tab.key_down("left")
  expect ends_up_tilted(tab)
}

test "the game is drawn again after the GPU has gone and come back behind a hidden tab" {
  set_time_limit(600s)
  tab = open_unseen()
  tab.hide()
  tab.lose_gpu(missing_for: 1s)
  wait(5s)
  tab.show()
  pass_time(tab, 100ms)
  expect count_near(tab, 0, 0, is_quartz) >= 5
}

test "of two fingers, the later one moves the pan, and an interrupted touch lets go" {
  set_time_limit(600s)
  tab = open_unseen()
  tab.finger_down(css("canvas"), 204, 100, finger: 1)
  tab.finger_down(css("canvas"), 204, 160, finger: 2)
  tab.finger_move(css("canvas"), 334, 100, finger: 1)
  expect not ends_up_tilted(tab)
  tab.finger_move(css("canvas"), 334, 160, finger: 2)
  expect ends_up_tilted(tab)
  tab.finger_up(finger: 1)
  expect ends_up_tilted(tab)
  tab.finger_up(finger: 2)
  expect not ends_up_tilted(tab)

  // An incoming call lets go too.
  tab.finger_down(css("canvas"), 334, 160)
  expect ends_up_tilted(tab)
  tab.cancel_touch()
  expect not ends_up_tilted(tab)
}

// Which sides of the pan the water is spilling from, once the pan has followed the hands.
fn spilling_sides(tab: BrowserTab) -> List<Text> {
  pass_time(tab, 1s)
  sides =
    [("left", -1.05), ("right", 1.05)].filter(((_, x)) => count_near(tab, x, 0, is_spray) >= 10)
  tab.set_gpu_drawing(false)
  sides.map(side => side.0)
}

test "a pour goes on after a stray finger has come and gone" {
  set_time_limit(600s)
  tab = open_unseen()
  tab.finger_down(css("canvas"), 334, 131.5, finger: 1)
  expect ends_up_tilted(tab)
  tab.finger_down(css("canvas"), 204, 131.5, finger: 2)
  expect not ends_up_tilted(tab)
  tab.finger_up(finger: 2)
  expect spilling_sides(tab) == ["right"]
  tab.finger_up(finger: 1)
  expect not ends_up_tilted(tab)
}

test "of three fingers, the first takes over last, from where it is by then" {
  set_time_limit(600s)
  tab = open_unseen()
  for finger in 1..=3 {
    tab.finger_down(css("canvas"), 184 + F64(finger) * 10, 131.5, finger: finger)
  }

  tab.finger_move(css("canvas"), 74, 131.5, finger: 1)
  expect not ends_up_tilted(tab)
  tab.finger_up(finger: 2)
  expect not ends_up_tilted(tab)
  tab.finger_up(finger: 3)
  expect spilling_sides(tab) == ["left"]
}

test "losing the focus forgets every finger" {
  set_time_limit(600s)
  tab = open_unseen()
  tab.finger_down(css("canvas"), 334, 131.5, finger: 1)
  expect ends_up_tilted(tab)
  tab.finger_down(css("canvas"), 204, 131.5, finger: 2)
  tab.hide()
  tab.show()
  tab.finger_up(finger: 2)
  tab.finger_move(css("canvas"), 340, 131.5, finger: 1)
  expect not ends_up_tilted(tab)
}

test "a mouse holds the pan only by its main button, and can let go over a control" {
  set_time_limit(600s)
  tab = open_unseen()
  tab.right_click(css("canvas"))
  expect tab.is_visible("Take the pan")

  press_at(tab, 0, 0)
  expect not ends_up_tilted(tab)
  tab.point_at("New gravel", 5, 5)
  expect ends_up_tilted(tab)
  tab.pointer_up()
  tab.point_at(css("canvas"), 334, 160)
  expect not ends_up_tilted(tab)
}

// test/context_menu.mjs checks that no menu opens.
test "asking for a context menu during a pour doesn't let go" {
  set_time_limit(600s)
  tab = open_unseen()
  press_at(tab, 1.3, 0)
  tab.fire_event(css("canvas"), "contextmenu")
  expect ends_up_tilted(tab)
  tab.pointer_up()
  expect not ends_up_tilted(tab)
}

const question = "Throw this pan back?"

fn asks_for_new_gravel(tab: BrowserTab) -> Bool {
  tab.click("New gravel")
  wait(200ms)
  tab.is_visible(question)
}

test "new gravel asks only once the pan has been held, and keeps it unless told otherwise" {
  set_time_limit(600s)
  tab = open_unseen()
  expect not asks_for_new_gravel(tab) and ledger(tab)[3] > 2000
  hold_key(tab, "s", 3s)
  expect asks_for_new_gravel(tab)
  tab.press("escape")

  // Any sooner, the next click would be the second half of a double click.
  wait(400ms)
  expect not tab.is_visible(question) and ledger(tab) == [300, 0, 14_000, 0]

  expect asks_for_new_gravel(tab) and tab.is_focused("Keep panning")
  tab.press("enter")
  wait(200ms)
  expect not tab.is_visible(question) and ledger(tab) == [300, 0, 14_000, 0]

  // The focus is back on New gravel.
  tab.press("enter")
  wait(200ms)
  tab.press("tab")
  expect tab.is_focused("Throw it back")
  tab.press("enter")
  wait(200ms)
  expect ledger(tab)[3] > 2000 and not asks_for_new_gravel(tab)

  // This touch is over before the next frame.
  press_at(tab, 0, 0)
  tab.pointer_up()
  expect asks_for_new_gravel(tab)
}

test "the question lets go of the pan, and the game stands still behind it" {
  set_time_limit(600s)
  tab = open_unseen()
  tab.finger_down(css("canvas"), 334, 131.5)
  wait(3s)
  tab.press_in("New gravel", "enter")
  wait(200ms)
  before = ledger(tab)
  hold_key(tab, "right", 2s)
  expect tab.is_visible(question) and before[3] > 0 and ledger(tab) == before
  tab.press("escape")
  tab.finger_move(css("canvas"), 340, 131.5)
  expect not ends_up_tilted(tab)
}

test "a mouse that was pouring when the logbook opened doesn't close it by letting go" {
  set_time_limit(600s)
  tab = open_unseen()
  tab.resize(1000, 400)
  tab.point_at(css("canvas"), 990, 200)
  tab.pointer_down()
  expect ends_up_tilted(tab)
  tab.press_in("Logbook", "enter")
  wait(200ms)
  tab.pointer_up()
  wait(200ms)
  tab.click("Close")
  expect not ends_up_tilted(tab)
}

const key_hint = "Hold S to swirl, arrows to tilt."

test "a laptop's window that's zoomed to 150% says which keys to hold" {
  set_time_limit(600s)
  tab = open_unseen()
  tab.resize(910, 430)
  expect tab.is_visible(key_hint)
}

test "in any computer's window, the words and buttons all show, and none covers another" {
  set_time_limit(600s)
  tab = open_unseen()
  windows = [
    (1280, 800), (1001, 521), (1000, 700), (683, 330), (800, 800), (1080, 1900), (320, 500),
  ]
  for (width, height) in windows {
    tab.resize(width, height)
    wait(100ms)
    expect tab.is_visible(key_hint)
    boxes = tab.bounding_boxes(css(".summary, .advice, .caption, .keys, button"))
    for index, box in boxes {
      expect 0 <= box.x <= F64(width) - box.width and 0 <= box.y <= F64(height) - box.height
      expect not boxes[..index].any(other => other.overlaps(box))
    }
  }
}

test "a phone isn't told about keys" {
  set_time_limit(600s)
  tab = open_blank_tab()
  tab.add_gpu()
  tab.add_touch_screen()
  tab.resize(390, 700)
  tab.visit("/")
  tab.set_gpu_drawing(false)
  wait(100ms)
  expect tab.is_visible("New gravel") and not tab.is_visible(key_hint)
}

test "a browser without WebGPU is told so" {
  tab = open_tab("/")
  expect tab.is_visible("This page needs WebGPU.")
}
