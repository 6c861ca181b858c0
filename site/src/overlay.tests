import test_tabs { css, wait }
import ./page_helpers {
  counts, ends_up_tilted, entry_times, hold_key, open_page, open_settled, pan_down, press_button,
  throw_back_question, time_text,
}
import ./report { Advice }

with test_tabs

test "a minute in the logbook lets go of the pan, moves no grain and isn't timed" {
  set_time_limit(600s)
  tab = open_page()
  tab.key_down("right")
  wait(3s)
  press_button(tab, "Logbook")
  before = counts(tab)
  hold_key(tab, "s", 59s)
  tab.key_up("right")
  wait(1s)
  expect counts(tab) == before and tab.has_text(css(".advice"), "The water takes")
  tab.press("escape")
  wait(1s)
  expect tab.has_text(css(".advice"), "Drag in circles")
  seconds = pan_down([tab])
  press_button(tab, "Weigh in")
  expect entry_times(tab) == [time_text(4 + seconds)]
}

test "a mouse that was pouring when the logbook opened doesn't close it by letting go" {
  set_time_limit(600s)
  tab = open_settled()
  tab.resize(1000, 400)
  tab.point_at(css("canvas"), 990, 200)
  tab.pointer_down()
  expect ends_up_tilted(tab)
  tab.press_in("Logbook", "enter")
  wait(200ms)
  tab.pointer_up()
  wait(200ms)
  tab.click("Close")
  expect not ends_up_tilted(tab)
}

test "the question lets go of the pan, and the game stands still behind it" {
  set_time_limit(600s)
  tab = open_settled()
  tab.finger_down(css("canvas"), 334, 131.5)
  wait(3s)
  tab.press_in("New gravel", "enter")
  wait(200ms)
  before = counts(tab)
  hold_key(tab, "right", 2s)
  expect tab.is_visible(throw_back_question) and before.in_heap > 0 and counts(tab) == before
  tab.press("escape")
  tab.finger_move(css("canvas"), 340, 131.5)
  expect not ends_up_tilted(tab)
}

test "a key that's still down when the logbook closes takes hold again only when it repeats" {
  set_time_limit(600s)
  tab = open_settled()
  tab.key_down("right")
  expect ends_up_tilted(tab)
  press_button(tab, "Logbook")
  tab.press("escape")
  wait(1s)
  expect not ends_up_tilted(tab)
  tab.key_repeat("right")
  wait(1s)
  expect tab.is_visible(Advice.pour.words)
}
