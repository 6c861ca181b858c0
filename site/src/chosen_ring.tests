// Panning for a missing ring, from its button to its entry. logbook_view.tests has how the buttons
// are shown.
import test_tabs { css, role, wait }
import ./page_helpers {
  counts, entry_gold, entry_grades, entry_times, hold_key, next_find, numbers, open_page, pan_down,
  pan_for, press_button, throw_back_question, time_text, whole_load,
}

with test_tabs

test "a ring that's chosen while watching is the player's to find, and fills its place" {
  set_time_limit(600s)
  tab = open_page()
  wait(20s)
  expect counts(tab) != whole_load
  pan_for(tab, "diamond")
  expect tab.count(role(:dialog)) == 0
  wait(10s)
  expect tab.is_visible("Just watch") and tab.count(css(".fingertip")) == 0
  expect counts(tab) == whole_load and tab.is_visible("The ring is still lost.")
  press_button(tab, "Logbook")
  expect tab.has_text(css(".invitation"), "No pans yet") and tab.count(css(".tray button")) == 5

  // Pouring with no swirl would wash this ring over the lip.
  tab.press("escape")
  var seconds = 10
  while tab.is_disabled("Weigh in") {
    expect seconds < 300
    hold_key(tab, "s", 2s)
    hold_key(tab, "right", 6s)
    seconds += 8
  }

  press_button(tab, "Weigh in")
  expect tab.name_of(css(".entries .jewel")) == "diamond ring"
  expect entry_times(tab) == [time_text(seconds)] and entry_grades(tab) == ["Hasty Best"]
  expect tab.name_of(css(".tray .jewel")) == "diamond ring"
  expect tab.texts(css(".tray q")) == ["Don’t lose this one, Albert"]
  expect tab.count(css(".tray button")) == 4 and not tab.is_visible("Pan for the diamond")
}

test "a ring that's chosen straight after a weigh-in gets an entry of its own" {
  set_time_limit(600s)
  tab = open_page()
  pan_down([tab])
  first = counts(tab).gold_in_pan
  press_button(tab, "Weigh in")

  // The focus goes back to Weigh in, which is then disabled, and the keys have to work anyway.
  press_button(tab, "Pan for the emerald")
  expect tab.count(role(:dialog)) == 0 and tab.is_disabled("Weigh in")
  pan_down([tab])
  second = counts(tab).gold_in_pan
  press_button(tab, "Weigh in")
  expect entry_gold(tab) == [second, first]
  expect tab.name_of(css(".entries tr:has(td):not(:has(+ tr td)) .jewel")) == "ruby ring"
  expect tab.name_of(css(".entries tr:has(+ tr td) .jewel")) == "emerald ring"
  expect numbers(tab, css(".total p")) == [first + second]
}

test "the prospector finds a chosen ring, moves on to another and writes nothing" {
  set_time_limit(600s)
  tab = open_page()
  pan_for(tab, "sapphire")
  press_button(tab, "Just watch")
  expect next_find(tab).contains("a sapphire ring")
  expect next_find(tab).contains("an amethyst ring")
  press_button(tab, "Logbook")
  expect tab.has_text(css(".invitation"), "No pans yet") and tab.count(css(".tray button")) == 5
}

test "new gravel after a chosen ring has another" {
  set_time_limit(600s)
  tab = open_page()
  pan_for(tab, "sapphire")
  press_button(tab, "New gravel")
  expect tab.count(role(:dialog)) == 0
  press_button(tab, "Just watch")
  expect next_find(tab).contains("an amethyst ring")
}

test "choosing a ring asks about unweighed work, and only a yes to that question brings it" {
  set_time_limit(600s)
  tab = open_page()
  hold_key(tab, "right", 4s)
  press_button(tab, "Just watch")
  pan_for(tab, "diamond")
  before = counts(tab)
  expect tab.is_visible(throw_back_question) and tab.count(css(".logbook")) == 0
  press_button(tab, "Keep panning")
  expect tab.count(role(:dialog)) == 0 and tab.is_visible("Take the pan")
  expect before != whole_load and not tab.has_text(css(".advice"), "Gravel from the river")

  is_chosen_again = each(false, true)
  if is_chosen_again { pan_for(tab, "emerald") } else { press_button(tab, "New gravel") }
  press_button(tab, "Throw it back")
  expect tab.has_text(css(".advice"), "Gravel from the river")
  expect tab.is_visible("Just watch") == is_chosen_again
  if is_chosen_again { press_button(tab, "Just watch") }
  expect next_find(tab).contains(if is_chosen_again { "an emerald" } else { "a sapphire" })
}
