import test_tabs { BrowserTab, becomes_true, css, wait }
import ./page_helpers {
  counts, ends_up_tilted, hold_key, open_page, open_settled, press_scene, throw_back_question,
  whole_load,
}
import ./picture_helpers { count_near, is_quartz, is_spray, open_drawn, pass_time }

with test_tabs

test "the ledger follows a pour, a scoop and new gravel" {
  set_time_limit(600s)
  tab = open_page()
  tab.click("Take the pan")
  hold_key(tab, "s", 4s)
  expect tab.texts(css("dt"))
    == ["Gold in the pan", "Gold in the heap", "Grains in the pan", "Grains in the heap"]
  expect tab.texts(css("dd")) == ["300", "0", "14,000", "0"]
  expect tab.is_visible("It’s loose. Drag past the rim and hold, to pour off the top.")
  expect tab.is_disabled("Scoop the heap")

  hold_key(tab, "down", 5s)
  wait(2s)
  poured = counts(tab)
  expect 200 < poured.in_heap < 2000 and poured.in_pan + poured.in_heap == 14_000
  tab.click("Scoop the heap")
  wait(2s)
  expect counts(tab) == whole_load

  tab.click("New gravel")
  wait(200ms)
  tab.click("Throw it back")
  wait(200ms)
  expect counts(tab).in_heap > 2000
  expect tab.is_visible("Gravel from the river. Somewhere in it is a lost ring.")
}

test "the prospector pans until the player touches the pan, and can be asked back" {
  set_time_limit(600s)
  tab = open_page()
  wait(10s)
  expect counts(tab).in_heap > 100 and tab.count(css(".fingertip")) == 1
  press_scene(tab, 0, 0)
  tab.pointer_up()
  wait(2s)
  before = counts(tab)
  wait(8s)
  expect counts(tab) == before and tab.count(css(".fingertip")) == 0
  tab.click("Just watch")
  wait(200ms)
  expect tab.count(css(".fingertip")) == 1
}

test "the water spills on the side of the arrow that's held, and no other" {
  set_time_limit(600s)
  tab = open_drawn()
  pass_time(tab, 2s)
  arrows = [("left", -1.05, 0.0), ("up", 0.0, -1.05), ("right", 1.05, 0.0), ("down", 0.0, 1.05)]
  for (held, _, _) in arrows {
    tab.key_down(held)
    pass_time(tab, 1500ms)
    spilling = arrows.filter(((_, x, y)) => count_near(tab, x, y, is_spray) >= 10)
    expect spilling.map(arrow => arrow.0) == [held]
    tab.key_up(held)
    tab.set_gpu_drawing(false)
    wait(1s)
  }
}

test "a key takes the pan, and holds it until it's let go or the window loses the focus" {
  set_time_limit(600s)
  tab = open_settled()
  tab.press("a")
  for modifier in ["ctrl", "alt", "meta"] { tab.press("{modifier}+s") }
  expect tab.is_visible("Take the pan")

  tab.key_down("left")
  expect tab.is_visible("Just watch") and ends_up_tilted(tab)
  tab.key_repeat("left")
  tab.press("s")
  expect ends_up_tilted(tab)
  tab.key_up("left")
  expect not ends_up_tilted(tab)

  tab.key_down("left")
  expect ends_up_tilted(tab)
  tab.hide()
  tab.show()
  expect not ends_up_tilted(tab)
}

// On a Mac, a key that's let go while Command is down is never reported.
test "Command lets go of a held key" {
  set_time_limit(600s)
  tab = open_settled()
  tab.key_down("left")
  expect ends_up_tilted(tab)
  tab.key_down("meta")
  tab.key_up("meta")
  expect not ends_up_tilted(tab)
}

test "a drag lets go of the pan when the window loses the focus" {
  set_time_limit(600s)
  tab = open_settled()
  press_scene(tab, 1.3, 0)
  expect ends_up_tilted(tab)
  tab.hide()
  tab.show()
  expect not ends_up_tilted(tab)
}

test "losing the GPU loses no grain, and doesn't start the game again" {
  set_time_limit(600s)
  tab = open_settled()
  hold_key(tab, "right", 5s)
  wait(2s)
  before = counts(tab)
  expect before.in_heap > 100
  tab.lose_gpu(missing_for: 3s)
  expect becomes_true(3s, () => tab.is_visible("This page needs WebGPU."))
  expect becomes_true(5s, () => tab.is_visible("Scoop the heap"))
  wait(1s)
  expect counts(tab) == before
}

test "whichever part of a GPU's absence the tab is hidden for, the same game goes on" {
  set_time_limit(600s)
  tab = open_settled()
  hold_key(tab, "right", 3s)
  wait(5s)
  before = counts(tab)
  expect before.in_heap > 0

  // Each bit hides the tab for one of these: the loss, the search for a GPU, and its return.
  for hidden in 0..8 {
    for stage in 0..3 {
      if (hidden >> stage) & 1 == 1 { tab.hide() } else { tab.show() }
      if stage == 0 { tab.lose_gpu(missing_for: 3s) }
      wait(1700ms)
    }

    tab.show()
    wait(200ms)
    expect counts(tab) == before
  }

  tab.key_down("left")
  expect ends_up_tilted(tab)
}

test "the game is drawn again after the GPU has gone and come back behind a hidden tab" {
  set_time_limit(600s)
  tab = open_settled()
  tab.hide()
  tab.lose_gpu(missing_for: 1s)
  wait(5s)
  tab.show()
  pass_time(tab, 100ms)
  expect count_near(tab, 0, 0, is_quartz) >= 5
}

test "of two fingers, the later one moves the pan, and an interrupted touch lets go" {
  set_time_limit(600s)
  tab = open_settled()
  tab.finger_down(css("canvas"), 204, 100, finger: 1)
  tab.finger_down(css("canvas"), 204, 160, finger: 2)
  tab.finger_move(css("canvas"), 334, 100, finger: 1)
  expect not ends_up_tilted(tab)
  tab.finger_move(css("canvas"), 334, 160, finger: 2)
  expect ends_up_tilted(tab)
  tab.finger_up(finger: 1)
  expect ends_up_tilted(tab)
  tab.finger_up(finger: 2)
  expect not ends_up_tilted(tab)

  // An incoming call lets go too.
  tab.finger_down(css("canvas"), 334, 160)
  expect ends_up_tilted(tab)
  tab.cancel_touch()
  expect not ends_up_tilted(tab)
}

// Which sides of the pan the water is spilling from, once the pan has followed the hands.
fn spilling_sides(tab: BrowserTab) -> List<Text> {
  pass_time(tab, 1s)
  sides =
    [("left", -1.05), ("right", 1.05)].filter(((_, x)) => count_near(tab, x, 0, is_spray) >= 10)
  tab.set_gpu_drawing(false)
  sides.map(side => side.0)
}

test "a pour goes on after a stray finger has come and gone" {
  set_time_limit(600s)
  tab = open_settled()
  tab.finger_down(css("canvas"), 334, 131.5, finger: 1)
  expect ends_up_tilted(tab)
  tab.finger_down(css("canvas"), 204, 131.5, finger: 2)
  expect not ends_up_tilted(tab)
  tab.finger_up(finger: 2)
  expect spilling_sides(tab) == ["right"]
  tab.finger_up(finger: 1)
  expect not ends_up_tilted(tab)
}

test "of three fingers, the first takes over last, from where it is by then" {
  set_time_limit(600s)
  tab = open_settled()
  for finger in 1..=3 {
    tab.finger_down(css("canvas"), 184 + F64(finger) * 10, 131.5, finger: finger)
  }

  tab.finger_move(css("canvas"), 74, 131.5, finger: 1)
  expect not ends_up_tilted(tab)
  tab.finger_up(finger: 2)
  expect not ends_up_tilted(tab)
  tab.finger_up(finger: 3)
  expect spilling_sides(tab) == ["left"]
}

test "losing the focus forgets every finger" {
  set_time_limit(600s)
  tab = open_settled()
  tab.finger_down(css("canvas"), 334, 131.5, finger: 1)
  expect ends_up_tilted(tab)
  tab.finger_down(css("canvas"), 204, 131.5, finger: 2)
  tab.hide()
  tab.show()
  tab.finger_up(finger: 2)
  tab.finger_move(css("canvas"), 340, 131.5, finger: 1)
  expect not ends_up_tilted(tab)
}

test "a mouse holds the pan only by its main button, and can let go over a control" {
  set_time_limit(600s)
  tab = open_settled()
  tab.right_click(css("canvas"))
  expect tab.is_visible("Take the pan")

  press_scene(tab, 0, 0)
  expect not ends_up_tilted(tab)
  tab.point_at("New gravel", 5, 5)
  expect ends_up_tilted(tab)
  tab.pointer_up()
  tab.point_at(css("canvas"), 334, 160)
  expect not ends_up_tilted(tab)
}

// test/context_menu.mjs checks that no menu opens.
test "asking for a context menu during a pour doesn't let go" {
  set_time_limit(600s)
  tab = open_settled()
  press_scene(tab, 1.3, 0)
  tab.fire_event(css("canvas"), "contextmenu")
  expect ends_up_tilted(tab)
  tab.pointer_up()
  expect not ends_up_tilted(tab)
}

fn asks_for_new_gravel(tab: BrowserTab) -> Bool {
  tab.click("New gravel")
  wait(200ms)
  tab.is_visible(throw_back_question)
}

test "new gravel asks only once the pan has been held, and keeps it unless told otherwise" {
  set_time_limit(600s)
  tab = open_settled()
  expect not asks_for_new_gravel(tab) and counts(tab).in_heap > 2000
  hold_key(tab, "s", 3s)
  expect asks_for_new_gravel(tab)
  tab.press("escape")

  // Any sooner, the next click would be the second half of a double click.
  wait(400ms)
  expect not tab.is_visible(throw_back_question) and counts(tab) == whole_load

  expect asks_for_new_gravel(tab) and tab.is_focused("Keep panning")
  tab.press("enter")
  wait(200ms)
  expect not tab.is_visible(throw_back_question) and counts(tab) == whole_load

  // The focus is back on New gravel.
  tab.press("enter")
  wait(200ms)
  tab.press("tab")
  expect tab.is_focused("Throw it back")
  tab.press("enter")
  wait(200ms)
  expect counts(tab).in_heap > 2000 and not asks_for_new_gravel(tab)

  // This touch is over before the next frame.
  press_scene(tab, 0, 0)
  tab.pointer_up()
  expect asks_for_new_gravel(tab)
}

test "the question lets go of the pan, and the game stands still behind it" {
  set_time_limit(600s)
  tab = open_settled()
  tab.finger_down(css("canvas"), 334, 131.5)
  wait(3s)
  tab.press_in("New gravel", "enter")
  wait(200ms)
  before = counts(tab)
  hold_key(tab, "right", 2s)
  expect tab.is_visible(throw_back_question) and before.in_heap > 0 and counts(tab) == before
  tab.press("escape")
  tab.finger_move(css("canvas"), 340, 131.5)
  expect not ends_up_tilted(tab)
}

test "a mouse that was pouring when the logbook opened doesn't close it by letting go" {
  set_time_limit(600s)
  tab = open_settled()
  tab.resize(1000, 400)
  tab.point_at(css("canvas"), 990, 200)
  tab.pointer_down()
  expect ends_up_tilted(tab)
  tab.press_in("Logbook", "enter")
  wait(200ms)
  tab.pointer_up()
  wait(200ms)
  tab.click("Close")
  expect not ends_up_tilted(tab)
}

test "a browser without WebGPU is told so" {
  tab = open_page(has_gpu: false)
  expect tab.is_visible("This page needs WebGPU.")
}
