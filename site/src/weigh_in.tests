// Weighing in, on the page. questions.tests has the weigh-in that asks first.
import test_tabs { css, role, wait }
import ./page_helpers {
  click_twice, counts, entry_gold, entry_grains, entry_times, hold_key, open_page, pan_down,
  pan_patiently, press_button, time_text,
}

with test_tabs

test "a weigh-in shows what's in the pan, and moves no grain" {
  set_time_limit(600s)
  tab = open_page()
  expect tab.is_visible("Target for a weigh-in: under 2,000 grains") and tab.count(css(".met")) == 0
  time = time_text(pan_down([tab]))
  before = counts(tab)
  (gold, grains) = (before.gold_in_pan, before.in_pan)
  expect tab.has_text(css(".ring"), "Found: a ruby ring")
  expect tab.has_text(css(".advice"), "light enough to weigh in") and tab.is_visible(css(".met"))

  press_button(tab, "Weigh in")
  expect counts(tab) == before and entry_gold(tab) == [gold] and entry_grains(tab) == [grains]
  expect entry_times(tab) == [time] and tab.count(css(".tray .jewel")) == 1
  expect tab.texts(css(".result p"))
    == ["Careless", "{gold} gold in {grains.with_commas()} grains, after {time}"]
  expect tab.name_of(css(".result .jewel")) == "ruby ring" and tab.count(role(:alert)) == 0
}

test "each lot has one entry however often it's weighed, and none until it is" {
  set_time_limit(600s)
  tab = open_page()
  pan_down([tab])
  weighed = counts(tab)
  press_button(tab, "Weigh in")
  tab.press("escape")

  // With the ring still in the pan, there's nothing to ask.
  press_button(tab, "Weigh in")
  expect entry_grains(tab) == [weighed.in_pan] and tab.is_visible("Rings: 1 of 5")

  // Nor is there any unweighed work to ask about.
  click_twice(tab, "Close")
  press_button(tab, "New gravel")
  expect tab.count(role(:dialog)) == 0 and tab.is_disabled("Weigh in")
  hold_key(tab, "s", 1s)
  press_button(tab, "New gravel")
  press_button(tab, "Throw it back")
  press_button(tab, "Logbook")
  expect entry_gold(tab) == [weighed.gold_in_pan] and tab.count(css(".result")) == 0
}

test "the prospector hands back a pan that the player has swirled, and writes nothing" {
  set_time_limit(600s)
  tab = open_page()
  hold_key(tab, "s", 1s)
  tab.click("Just watch")
  for _ in 0..300 {
    wait(1s)
    if tab.is_visible("Just watch") { break }
    expect tab.is_disabled("Weigh in")
  }

  expect tab.is_enabled("Weigh in") and tab.count(css(".fingertip")) == 0
  press_button(tab, "Logbook")
  expect tab.has_text(css(".invitation"), "No pans yet")
  tab.press("escape")
  press_button(tab, "Weigh in")
  expect tab.has_text(css(".result"), "Helped") and tab.texts(css(".best p")) == ["None yet"]
}

test "an entry's time leaves out a minute in a hidden tab" {
  set_time_limit(600s)
  tab = open_page()
  wait(3s)
  pan_patiently(tab, 6)
  tab.hide()
  wait(60s)
  tab.show()
  pan_patiently(tab, 6)
  press_button(tab, "Weigh in")
  expect entry_times(tab) == ["2:03"]
}
