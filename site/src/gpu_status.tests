import test_tabs { BrowserTab, becomes_true, css, role, wait }
import ./page_helpers {
  counts, ends_up_tilted, entry_grains, hold_key, next_find, open_page, open_settled, pan_down,
  pan_for, press_button, throw_back_question, weigh_in_then_lose_ring,
}
import ./picture_helpers { count_near, is_quartz, pass_time }

with test_tabs

test "a browser without WebGPU is told so" {
  tab = open_page(has_gpu: false)
  expect tab.is_visible("This page needs WebGPU.")
}

test "losing the GPU loses no grain, and doesn't start the game again" {
  set_time_limit(600s)
  tab = open_settled()
  hold_key(tab, "right", 5s)
  wait(2s)
  before = counts(tab)
  expect before.in_heap > 100
  tab.lose_gpu(missing_for: 3s)
  expect becomes_true(3s, () => tab.is_visible("This page needs WebGPU."))
  expect becomes_true(5s, () => tab.is_visible("Scoop the heap"))
  wait(1s)
  expect counts(tab) == before
}

test "whichever part of a GPU's absence the tab is hidden for, the same game goes on" {
  set_time_limit(600s)
  tab = open_settled()
  hold_key(tab, "right", 3s)
  wait(5s)
  before = counts(tab)
  expect before.in_heap > 0

  // Each bit hides the tab for one of these: the loss, the search for a GPU, and its return.
  for hidden in 0..8 {
    for stage in 0..3 {
      if (hidden >> stage) & 1 == 1 { tab.hide() } else { tab.show() }
      if stage == 0 { tab.lose_gpu(missing_for: 3s) }
      wait(1700ms)
    }

    tab.show()
    wait(200ms)
    expect counts(tab) == before
  }

  tab.key_down("left")
  expect ends_up_tilted(tab)
}

test "the game is drawn again after the GPU has gone and come back behind a hidden tab" {
  set_time_limit(600s)
  tab = open_settled()
  tab.hide()
  tab.lose_gpu(missing_for: 1s)
  wait(5s)
  tab.show()
  pass_time(tab, 100ms)
  expect count_near(tab, 0, 0, is_quartz) >= 5
}

// ## Presses while the GPU is away

test "while the GPU is away only Logbook can be pressed, and a yes still brings the chosen ring" {
  set_time_limit(600s)
  tab = open_page()
  hold_key(tab, "right", 4s)
  pan_for(tab, "diamond")
  tab.lose_gpu(missing_for: 1s)
  wait(100ms)
  press_button(tab, "Throw it back")
  expect tab.texts(css(".controls button:enabled")) == ["Logbook"]
  press_button(tab, "Logbook")
  wait(3s)
  expect tab.has_text(css(".advice"), "Gravel from the river")
  press_button(tab, "Close")
  press_button(tab, "Just watch")
  expect next_find(tab).contains("a diamond ring")
}

test "Weigh it anyway works while the GPU is away, and the rings' buttons wait for it" {
  set_time_limit(600s)
  tab = open_page()
  weigh_in_then_lose_ring(tab)
  press_button(tab, "Weigh in")
  now = counts(tab)
  tab.lose_gpu(missing_for: 1s)
  wait(100ms)
  press_button(tab, "Weigh it anyway")
  expect tab.is_visible("Rings: 0 of 5") and entry_grains(tab) == [now.in_pan]
  expect tab.count(css(".tray button:enabled")) == 0
  wait(5s)
  expect tab.count(css(".tray button:enabled")) == 5
}

// The button may be disabled by now.
fn try_click(tab: BrowserTab, button: Str) {
  if tab.is_enabled(button) { tab.click(button) }
}

fn try_without_gpu_then_open_logbook(tab: BrowserTab, button: Str) {
  tab.lose_gpu(missing_for: 1s)
  wait(300ms)
  try_click(tab, button)
  wait(700ms)
  tab.click("Logbook")
  wait(5s)
}

test "New gravel, tried while the GPU was away, isn't answered in place of a chosen diamond" {
  set_time_limit(600s)
  tab = open_page()
  hold_key(tab, "right", 4s)
  try_without_gpu_then_open_logbook(tab, "New gravel")
  press_button(tab, "Pan for the diamond")
  wait(1s)
  press_button(tab, "Throw it back")
  press_button(tab, "Just watch")
  expect next_find(tab).contains("a diamond ring")
}

test "Weigh in, tried while the GPU was away, isn't answered in place of a chosen diamond" {
  set_time_limit(600s)
  tab = open_page()
  pan_down([tab])
  try_without_gpu_then_open_logbook(tab, "Weigh in")
  press_button(tab, "Pan for the diamond")
  expect tab.count(css(".logbook")) == 0
  press_button(tab, "Throw it back")
  press_button(tab, "Logbook")
  expect tab.has_text(css(".invitation"), "No pans yet")
  tab.press("escape")
  press_button(tab, "Just watch")
  expect next_find(tab).contains("a diamond ring")
}

// test/one_frame.mjs tries this with presses that come within a frame.
test "a press that the game hasn't answered doesn't come back when the logbook closes" {
  set_time_limit(600s)
  tab = open_page()
  hold_key(tab, "s", 1s)
  try_without_gpu_then_open_logbook(tab, "New gravel")
  expect tab.count(role(:dialog)) == 1
  press_button(tab, "Close")
  expect tab.count(role(:dialog)) == 0
  press_button(tab, "New gravel")
  expect tab.is_visible(throw_back_question)
}
