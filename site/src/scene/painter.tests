import test_tabs { BrowserTab, TestColor, css, wait }
import ../layout { Layout }
import ../page_helpers { hold_key, pan_patiently, press_scene }
import ../picture_helpers { color_at, count_near, is_quartz, is_spray, open_drawn, pass_time }
import ../report { Advice }

with test_tabs

fn is_river(color: TestColor) -> Bool { color.g > color.r and color.g > 30 }

fn is_sand(color: TestColor) -> Bool { color.r > color.g > color.b + 15 }

test "the river runs past a sandbar, and is drawn again after the GPU is lost" {
  set_time_limit(600s)
  tab = open_drawn()
  expect is_river(color_at(tab, -1.5, 0.5)) and is_sand(color_at(tab, 2.25, 0.5))
  tab.lose_gpu(missing_for: 1s)
  wait(2500ms)
  expect is_river(color_at(tab, -1.5, 0.5)) and is_sand(color_at(tab, 2.25, 0.5))
}

fn is_leaf(color: TestColor) -> Bool { color.r >= color.g and color.r > color.b + 25 }

// Even in the shade, a trout is less green than the river.
fn is_trout(color: TestColor) -> Bool { color.r >= color.g and color.r > 70 }

test "a trout and a leaf are in the water upstream" {
  set_time_limit(600s)
  tab = open_drawn()
  (fish, leaf) = (trout.place_of(0, Layout(1.6), 0.3), leaves.place_of(6, Layout(1.6), 0.3))
  expect count_near(tab, F64(fish.x), F64(fish.y), is_trout) >= 3
  expect count_near(tab, F64(leaf.x), F64(leaf.y), is_leaf) >= 8
  pass_time(tab, 4s)
  expect count_near(tab, F64(fish.x), F64(fish.y), is_trout) < 3
  expect count_near(tab, F64(leaf.x), F64(leaf.y), is_leaf) < 3
}

fn is_enamel(color: TestColor) -> Bool { color.b > color.g + 15 and color.g > color.r }

fn is_copper(color: TestColor) -> Bool { color.r > color.g + 25 and color.g > color.b }

test "the pan has a blue wall and a copper rim, follows the pointer and spills toward it" {
  set_time_limit(600s)
  tab = open_drawn()
  pass_time(tab, 1s)
  expect is_enamel(color_at(tab, 0, 0.96)) and is_copper(color_at(tab, -1.04, 0))
  expect count_near(tab, 1.1, 0, is_spray) < 5
  press_scene(tab, 1.3, 0)
  pass_time(tab, 1s)
  expect is_river(color_at(tab, -1.04, 0)) and is_copper(color_at(tab, -0.82, 0))
  expect count_near(tab, 1.1, 0, is_spray) >= 12
}

test "tilting moves gravel from the pan to the sandbar" {
  set_time_limit(600s)
  tab = open_drawn()
  pass_time(tab, 3s)
  expect count_near(tab, 0, 0, is_quartz) >= 5
  expect count_near(tab, 1.72, 0.26, is_quartz) == 0
  tab.key_down("right")
  pass_time(tab, 6s)
  expect count_near(tab, 1.72, 0.26, is_quartz) >= 5
}

fn is_gold(color: TestColor) -> Bool { color.r > 170 and color.g > 110 and color.r > color.b + 90 }

fn is_black_sand(color: TestColor) -> Bool { max(color.r, color.b) < 75 and color.b < color.r + 20 }

// The x of each pixel that has a kind of color, from left to right along five rows of the pan.
fn places_across(tab: BrowserTab, matches: fn(TestColor) -> Bool) -> List<F64> {
  places = List.filled_by(375, k => (F64(k / 5) * 0.02 - 0.65, F64(k % 5 - 2) * 0.08))
  places.filter(((x, y)) => matches(color_at(tab, x, y))).map(place => place.0)
}

test "as the load thins, gold and black sand show on the side away from the lip" {
  set_time_limit(600s)
  tab = open_drawn()
  tab.set_gpu_drawing(false)
  pan_patiently(tab, 4)
  pass_time(tab, 1s)
  (gold, black_sand, quartz) =
    (places_across(tab, is_gold), places_across(tab, is_black_sand), places_across(tab, is_quartz))
  expect gold.size >= 5 and black_sand.size >= 13 and quartz.size >= 13
  expect max(gold[gold.size / 2], black_sand[black_sand.size / 2]) < quartz[quartz.size / 2]
  expect is_enamel(color_at(tab, -0.7, 0))
}

test "the side view shows water over gravel" {
  set_time_limit(600s)
  tab = open_drawn()
  expect tab.is_visible("From the side")
  water = color_at(tab, 2.1, -0.95)
  expect water.b > 120 and water.r < 80
  expect count_near(tab, 1.72, -0.84, color => color.r > 90) >= 10
}

fn is_amethyst(color: TestColor) -> Bool { color.b > color.r + 20 and color.r > color.g + 30 }

// Looks all over the pan, at places that are closer together than the ring's stone is wide.
fn shows_amethyst(tab: BrowserTab) -> Bool {
  places = List.filled_by(61 * 61, k => (F64(k / 61 - 30) * 0.03, F64(k % 61 - 30) * 0.03))
  places.any(((x, y)) => x * x + y * y < 0.81 and is_amethyst(color_at(tab, x, y)))
}

fn scoop_if_told_to(tab: BrowserTab) {
  if tab.is_visible(Advice.rescoop.words) { tab.click("Scoop the heap") }
}

// Swirls and pours in turn, and stops within half a second of the find.
fn pan_until_found(tab: BrowserTab) {
  for tick in 0..600 {
    if tab.is_visible("There it is!") { break }
    expect tab.is_visible("The ring is still lost.")
    scoop_if_told_to(tab)
    hold_key(tab, if tick % 20 < 8 { "s" } else { "right" }, 500ms)
  }

  expect tab.is_visible("There it is!")
}

// This doesn't depend on when or where the ring turns up, so the physics can be retuned.
test "patient panning finds the ring, which is shown large and then lies in the pan" {
  set_time_limit(600s)
  tab = open_drawn()
  expect not shows_amethyst(tab)

  // A test's third deposit has the amethyst, whose color can't be mistaken for a garnet's.
  tab.set_gpu_drawing(false)
  for _ in 0..2 { tab.click("New gravel") }
  pan_until_found(tab)
  pass_time(tab, 2s)
  expect tab.texts(css(".ring")) == ["Found: an amethyst ring, engraved Worth more than the claim"]
  expect is_gold(color_at(tab, -0.33, 0)) and is_gold(color_at(tab, 0, 0.29))
  expect not is_gold(color_at(tab, 0, 0))
  expect count_near(tab, 0.14, -0.35, is_amethyst) >= 13

  // The large picture is gone within one round, but gravel may hide the stone for a few more.
  var rounds = 0
  loop {
    rounds += 1
    expect rounds <= 12
    tab.set_gpu_drawing(false)
    scoop_if_told_to(tab)
    pan_patiently(tab, 1)
    pass_time(tab, 1s)
    if shows_amethyst(tab) { break }
  }
}
