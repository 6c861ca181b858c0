import test_tabs { BrowserTab, css, role, wait }
import ./page_helpers {
  click_twice, counts, entry_gold, entry_grades, entry_grains, hold_key, numbers, open_page,
  open_settled, pan_patiently, press_button, press_scene, store_entry, throw_back_question,
  weigh_in_then_lose_ring, whole_load,
}
import ./weighing { unhelped }

with test_tabs

// ## Throwing a pan back

fn asks_for_new_gravel(tab: BrowserTab) -> Bool {
  tab.click("New gravel")
  wait(200ms)
  tab.is_visible(throw_back_question)
}

test "new gravel asks only once the pan has been held, and keeps it unless told otherwise" {
  set_time_limit(600s)
  tab = open_settled()
  expect not asks_for_new_gravel(tab) and counts(tab).in_heap > 2000
  hold_key(tab, "s", 3s)
  expect asks_for_new_gravel(tab)
  tab.press("escape")

  // Any sooner, the next click would be the second half of a double click.
  wait(400ms)
  expect not tab.is_visible(throw_back_question) and counts(tab) == whole_load

  expect asks_for_new_gravel(tab) and tab.is_focused("Keep panning")
  tab.press("enter")
  wait(200ms)
  expect not tab.is_visible(throw_back_question) and counts(tab) == whole_load

  // The focus is back on New gravel.
  tab.press("enter")
  wait(200ms)
  tab.press("tab")
  expect tab.is_focused("Throw it back")
  tab.press("enter")
  wait(200ms)
  expect counts(tab).in_heap > 2000 and not asks_for_new_gravel(tab)

  // This touch is over before the next frame.
  press_scene(tab, 0, 0)
  tab.pointer_up()
  expect asks_for_new_gravel(tab)
}

// ## Weighing in without the ring

const ring_question = "Weigh in without the ring?"

test "a weigh-in asks about its ring even if another entry has it, and a no changes nothing" {
  set_time_limit(600s)
  tab = open_page()
  gold = weigh_in_then_lose_ring(tab)
  store_entry(tab, "other", unhelped(0, 1, ring: :ruby))
  for key in ["enter", "escape"] {
    press_button(tab, "Weigh in")
    expect tab.is_visible(ring_question) and tab.is_focused("Keep panning")
    behind = counts(tab)
    hold_key(tab, "left", 3s)
    expect counts(tab) == behind
    tab.press(key)
    press_button(tab, "Logbook")
    expect entry_gold(tab) == [gold, 0] and tab.count(css(".entries .jewel")) == 2
    tab.press("escape")
    press_button(tab, "New gravel")
    expect tab.is_visible(throw_back_question)
    tab.press("escape")
  }
}

test "Weigh it anyway replaces the entry, which then has no ring to ask about" {
  set_time_limit(600s)
  tab = open_page()
  weigh_in_then_lose_ring(tab)
  gold = counts(tab).gold_in_pan
  click_twice(tab, "Weigh in")
  click_twice(tab, "Weigh it anyway")
  expect entry_grades(tab) == ["Careless Best"] and entry_gold(tab) == [gold]
  expect numbers(tab, css(".total p")) == [gold] and tab.count(css(".tray .vacant")) == 5

  tab.press("escape")
  press_button(tab, "Weigh in")
  expect tab.is_visible("Rings: 0 of 5")
  tab.press("escape")
  press_button(tab, "New gravel")
  expect tab.count(role(:dialog)) == 0 and tab.is_disabled("Weigh in")
}

test "once a lost ring has been scooped back and panned down, a weigh-in doesn't ask" {
  set_time_limit(600s)
  tab = open_page()
  weigh_in_then_lose_ring(tab)
  press_button(tab, "Weigh in")
  press_button(tab, "Keep panning")
  press_button(tab, "Scoop the heap")
  wait(3s)
  for round in 0..20 {
    if tab.is_enabled("Weigh in") { break }
    expect round < 19
    pan_patiently(tab, 1)
  }

  wait(2s)
  now = counts(tab)
  press_button(tab, "Weigh in")
  expect not tab.is_visible(ring_question) and tab.name_of(css(".entries .jewel")) == "ruby ring"
  expect entry_gold(tab) == [now.gold_in_pan] and entry_grains(tab) == [now.in_pan]
}
