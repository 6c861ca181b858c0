// These play the page until its pan can be weighed.
import test_tabs { css, role, wait }
import ./page_helpers {
  click_twice, counts, entry_gold, entry_grades, entry_grains, entry_times, hold_key, numbers,
  open_page, pan_down, press_button, reload, store_entry, throw_back_question, time_text,
}
import ./weighing { unhelped }

with test_tabs

const ring_question = "Weigh in without the ring?"

test "a weigh-in shows what's in the pan, and a second replaces it, asking if the ring would go" {
  set_time_limit(600s)
  tab = open_page()
  expect tab.is_visible("Target for a weigh-in: under 2,000 grains") and tab.count(css(".met")) == 0
  seconds = pan_down([tab])
  before = counts(tab)
  expect tab.has_text(css(".ring"), "Found: a ruby ring")
  expect tab.has_text(css(".advice"), "light enough to weigh in") and tab.is_visible(css(".met"))
  press_button(tab, "Weigh in")
  expect counts(tab) == before
    and entry_gold(tab) == [before.gold_in_pan]
    and entry_grains(tab) == [before.in_pan]
  time = entry_times(tab)[0]
  expect time == time_text(seconds) and tab.count(css(".tray .jewel")) == 1
  expect tab.texts(css(".result p")) == [
    "Careless",
    "{before.gold_in_pan} gold in {before.in_pan.with_commas()} grains, after {time}",
  ]
  expect tab.name_of(css(".result .jewel")) == "ruby ring" and tab.count(role(:alert)) == 0

  // With the ring still in the pan, there's nothing to ask.
  tab.press("escape")
  press_button(tab, "Weigh in")
  expect entry_grains(tab) == [before.in_pan] and tab.is_visible("Rings: 1 of 5")

  // The heavy grains lie away from the lip, so swirling while pouring that way loses the ring.
  tab.press("escape")
  for round in 0..20 {
    if tab.has_text(css(".advice"), "The ring went over the lip") { break }
    expect round < 19
    tab.key_down("s")
    hold_key(tab, "left", 7s)
    tab.key_up("s")
    wait(2s)
  }

  // It asks even though another entry has that ring, and a no changes nothing.
  store_entry(tab, "other", unhelped(0, 1, ring: :ruby))
  for key in ["enter", "escape"] {
    press_button(tab, "Weigh in")
    expect tab.is_visible(ring_question) and tab.is_focused("Keep panning")
    behind = counts(tab)
    hold_key(tab, "left", 3s)
    expect counts(tab) == behind
    tab.press(key)
    press_button(tab, "Logbook")
    expect entry_gold(tab) == [before.gold_in_pan, 0] and tab.count(css(".entries .jewel")) == 2
    tab.press("escape")
    press_button(tab, "New gravel")
    expect tab.is_visible(throw_back_question)
    tab.press("escape")
  }

  tab.store_file("logbook/other", none)
  after = counts(tab)
  click_twice(tab, "Weigh in")
  click_twice(tab, "Weigh it anyway")
  expect entry_grades(tab) == ["Careless Best"] and entry_gold(tab) == [after.gold_in_pan]
  expect numbers(tab, css(".total p")) == [after.gold_in_pan]
    and tab.count(css(".tray .vacant")) == 5

  // The entry has no ring to lose now.
  tab.press("escape")
  press_button(tab, "Weigh in")
  expect tab.is_visible("Rings: 0 of 5")

  // There's no unweighed work to ask about, and the next gravel has no entry until it's weighed.
  click_twice(tab, "Close")
  press_button(tab, "New gravel")
  expect tab.count(role(:dialog)) == 0 and tab.is_disabled("Weigh in")
  hold_key(tab, "s", 1s)
  press_button(tab, "New gravel")
  press_button(tab, "Throw it back")
  press_button(tab, "Logbook")
  expect entry_gold(tab) == [after.gold_in_pan] and tab.count(css(".result")) == 0
}

test "a minute in the logbook lets go of the pan, moves no grain and isn't timed" {
  set_time_limit(600s)
  tab = open_page()
  tab.key_down("right")
  wait(3s)
  press_button(tab, "Logbook")
  before = counts(tab)
  hold_key(tab, "s", 59s)
  tab.key_up("right")
  wait(1s)
  expect counts(tab) == before and tab.has_text(css(".advice"), "The water takes")
  tab.press("escape")
  wait(1s)
  expect tab.has_text(css(".advice"), "Drag in circles")
  seconds = pan_down([tab])
  press_button(tab, "Weigh in")
  expect entry_times(tab) == [time_text(4 + seconds)]
}

test "two tabs weigh in at the same moment, and after a reload each shows both entries" {
  set_time_limit(600s)
  tabs = [open_page(), open_page()]
  hold_key(tabs[0], "s", 3s)
  pan_down(tabs)
  loads = tabs.map(tab => counts(tab).in_pan)
  expect loads[0] != loads[1]
  for tab in tabs { tab.click("Weigh in") }
  wait(200ms)
  shown = entry_grains(tabs[0])
  expect shown.sorted() == loads.sorted() and entry_grains(tabs[1]) == shown
  for tab in tabs {
    reload(tab)
    press_button(tab, "Logbook")
    expect entry_grains(tab) == shown
  }
}

test "a weigh-in is the newest, even if an earlier visit's clock was ahead" {
  set_time_limit(600s)
  tab = open_page()
  store_entry(tab, "earlier", unhelped(1, 1), at_second: 4_000_000_000)
  reload(tab)
  pan_down([tab])
  press_button(tab, "Weigh in")
  expect entry_grains(tab) == [counts(tab).in_pan, 1]
}

test "with the storage full, the logbook has its entry and says that it isn't saved, until it is" {
  set_time_limit(600s)
  tab = open_page()
  tab.set_storage_full(true)
  pan_down([tab])
  first = counts(tab).in_pan
  press_button(tab, "Weigh in")
  expect entry_grains(tab) == [first] and tab.has_text(role(:alert), "isn’t saved")
  tab.press("escape")
  press_button(tab, "New gravel")
  press_button(tab, "Logbook")
  expect entry_grains(tab) == [first] and tab.has_text(role(:alert), "isn’t saved")

  tab.press("escape")
  tab.set_storage_full(false)
  pan_down([tab])
  second = counts(tab).in_pan
  press_button(tab, "Weigh in")
  expect tab.count(role(:alert)) == 0
  reload(tab)
  press_button(tab, "Logbook")
  expect entry_grains(tab) == [second, first]
}

test "the prospector hands back a pan that the player has swirled, and writes nothing" {
  set_time_limit(600s)
  tab = open_page()
  hold_key(tab, "s", 1s)
  tab.click("Just watch")
  for _ in 0..300 {
    wait(1s)
    if tab.is_visible("Just watch") { break }
    expect tab.is_disabled("Weigh in")
  }

  expect tab.is_enabled("Weigh in") and tab.count(css(".fingertip")) == 0
  press_button(tab, "Logbook")
  expect tab.has_text(css(".invitation"), "No pans yet")
  tab.press("escape")
  press_button(tab, "Weigh in")
  expect tab.has_text(css(".result"), "Helped") and tab.texts(css(".best p")) == ["None yet"]
}
