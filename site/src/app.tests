import test_tabs { css, wait }
import ./page_helpers { counts, hold_key, open_page, whole_load }

with test_tabs

test "the ledger follows a pour, a scoop and new gravel" {
  set_time_limit(600s)
  tab = open_page()
  tab.click("Take the pan")
  hold_key(tab, "s", 4s)
  expect tab.texts(css("dt"))
    == ["Gold in the pan", "Gold in the heap", "Grains in the pan", "Grains in the heap"]
  expect tab.texts(css("dd")) == ["300", "0", "14,000", "0"]
  expect tab.is_visible("It’s loose. Drag past the rim and hold, to pour off the top.")
  expect tab.is_disabled("Scoop the heap")

  hold_key(tab, "down", 5s)
  wait(2s)
  poured = counts(tab)
  expect 200 < poured.in_heap < 2000 and poured.in_pan + poured.in_heap == 14_000
  tab.click("Scoop the heap")
  wait(2s)
  expect counts(tab) == whole_load

  tab.click("New gravel")
  wait(200ms)
  tab.click("Throw it back")
  wait(200ms)
  expect counts(tab).in_heap > 2000
  expect tab.is_visible("Gravel from the river. Somewhere in it is a lost ring.")
}
