import test_tabs { BrowserTab, css, wait }
import ./page_helpers {
  counts, ends_up_tilted, hold_key, open_page, open_settled, press_scene, throw_back_question,
  whole_load,
}

with test_tabs

test "the ledger follows a pour, a scoop and new gravel" {
  set_time_limit(600s)
  tab = open_page()
  tab.click("Take the pan")
  hold_key(tab, "s", 4s)
  expect tab.texts(css("dt"))
    == ["Gold in the pan", "Gold in the heap", "Grains in the pan", "Grains in the heap"]
  expect tab.texts(css("dd")) == ["300", "0", "14,000", "0"]
  expect tab.is_visible("It’s loose. Drag past the rim and hold, to pour off the top.")
  expect tab.is_disabled("Scoop the heap")

  hold_key(tab, "down", 5s)
  wait(2s)
  poured = counts(tab)
  expect 200 < poured.in_heap < 2000 and poured.in_pan + poured.in_heap == 14_000
  tab.click("Scoop the heap")
  wait(2s)
  expect counts(tab) == whole_load

  tab.click("New gravel")
  wait(200ms)
  tab.click("Throw it back")
  wait(200ms)
  expect counts(tab).in_heap > 2000
  expect tab.is_visible("Gravel from the river. Somewhere in it is a lost ring.")
}

fn asks_for_new_gravel(tab: BrowserTab) -> Bool {
  tab.click("New gravel")
  wait(200ms)
  tab.is_visible(throw_back_question)
}

test "new gravel asks only once the pan has been held, and keeps it unless told otherwise" {
  set_time_limit(600s)
  tab = open_settled()
  expect not asks_for_new_gravel(tab) and counts(tab).in_heap > 2000
  hold_key(tab, "s", 3s)
  expect asks_for_new_gravel(tab)
  tab.press("escape")

  // Any sooner, the next click would be the second half of a double click.
  wait(400ms)
  expect not tab.is_visible(throw_back_question) and counts(tab) == whole_load

  expect asks_for_new_gravel(tab) and tab.is_focused("Keep panning")
  tab.press("enter")
  wait(200ms)
  expect not tab.is_visible(throw_back_question) and counts(tab) == whole_load

  // The focus is back on New gravel.
  tab.press("enter")
  wait(200ms)
  tab.press("tab")
  expect tab.is_focused("Throw it back")
  tab.press("enter")
  wait(200ms)
  expect counts(tab).in_heap > 2000 and not asks_for_new_gravel(tab)

  // This touch is over before the next frame.
  press_scene(tab, 0, 0)
  tab.pointer_up()
  expect asks_for_new_gravel(tab)
}

test "the question lets go of the pan, and the game stands still behind it" {
  set_time_limit(600s)
  tab = open_settled()
  tab.finger_down(css("canvas"), 334, 131.5)
  wait(3s)
  tab.press_in("New gravel", "enter")
  wait(200ms)
  before = counts(tab)
  hold_key(tab, "right", 2s)
  expect tab.is_visible(throw_back_question) and before.in_heap > 0 and counts(tab) == before
  tab.press("escape")
  tab.finger_move(css("canvas"), 340, 131.5)
  expect not ends_up_tilted(tab)
}

test "a mouse that was pouring when the logbook opened doesn't close it by letting go" {
  set_time_limit(600s)
  tab = open_settled()
  tab.resize(1000, 400)
  tab.point_at(css("canvas"), 990, 200)
  tab.pointer_down()
  expect ends_up_tilted(tab)
  tab.press_in("Logbook", "enter")
  wait(200ms)
  tab.pointer_up()
  wait(200ms)
  tab.click("Close")
  expect not ends_up_tilted(tab)
}
