import test_tabs { role, wait }
import ./page_helpers {
  counts, entry_grains, hold_key, open_page, pan_down, press_button, reload, store_entry,
}
import ./weighing { unhelped }

with test_tabs

test "two tabs weigh in at the same moment, and after a reload each shows both entries" {
  set_time_limit(600s)
  tabs = [open_page(), open_page()]
  hold_key(tabs[0], "s", 3s)
  pan_down(tabs)
  loads = tabs.map(tab => counts(tab).in_pan)
  expect loads[0] != loads[1]
  for tab in tabs { tab.click("Weigh in") }
  wait(200ms)
  shown = entry_grains(tabs[0])
  expect shown.sorted() == loads.sorted() and entry_grains(tabs[1]) == shown
  for tab in tabs {
    reload(tab)
    press_button(tab, "Logbook")
    expect entry_grains(tab) == shown
  }
}

test "a weigh-in is the newest, even if an earlier visit's clock was ahead" {
  set_time_limit(600s)
  tab = open_page()
  store_entry(tab, "earlier", unhelped(1, 1), at_second: 4_000_000_000)
  reload(tab)
  pan_down([tab])
  press_button(tab, "Weigh in")
  expect entry_grains(tab) == [counts(tab).in_pan, 1]
}

test "with the storage full, the logbook has its entry and says that it isn't saved, until it is" {
  set_time_limit(600s)
  tab = open_page()
  tab.set_storage_full(true)
  pan_down([tab])
  first = counts(tab).in_pan
  press_button(tab, "Weigh in")
  expect entry_grains(tab) == [first] and tab.has_text(role(:alert), "isn’t saved")
  tab.press("escape")
  press_button(tab, "New gravel")
  press_button(tab, "Logbook")
  expect entry_grains(tab) == [first] and tab.has_text(role(:alert), "isn’t saved")

  tab.press("escape")
  tab.set_storage_full(false)
  pan_down([tab])
  second = counts(tab).in_pan
  press_button(tab, "Weigh in")
  expect tab.count(role(:alert)) == 0
  reload(tab)
  press_button(tab, "Logbook")
  expect entry_grains(tab) == [second, first]
}
