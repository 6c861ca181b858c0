import test_tabs { BrowserTab, css, role, wait }
import ./page_helpers {
  Device, click_in_place, click_twice, counts, hold_key, open_page, press_button, store_entry,
  throw_back_question, whole_load,
}
import ./weighing { unhelped }

with test_tabs

// In this window, a ring's button is where an answer will be, and Close is over the scene.
const laptop = (1200, 750)

test "a double click on a ring's button doesn't answer its question" {
  set_time_limit(600s)
  tab = open_page(size: laptop)
  store_entry(tab, "first", unhelped(296, 1200, ring: :ruby))
  store_entry(tab, "second", unhelped(296, 1200, ring: :emerald))
  hold_key(tab, "right", 5s)
  tab.click("Logbook")
  wait(1s)
  before = counts(tab)
  click_twice(tab, "Pan for the amethyst")
  expect tab.is_visible(throw_back_question) and counts(tab) == before
  tab.click("Throw it back")
  wait(3s)
  expect counts(tab) == whole_load
}

test "a double click that closes the logbook doesn't take hold of the pan" {
  set_time_limit(600s)
  tab = open_page(size: laptop)
  tab.click("Logbook")
  wait(1s)
  click_twice(tab, each("Close", "Pan for the diamond"))
  tab.click("New gravel")
  wait(200ms)
  expect tab.count(role(:dialog)) == 0
}

test "a second press on Close doesn't take the pan, even if it goes on to a drag past the rim" {
  set_time_limit(600s)
  tab = open_page(size: laptop)
  tab.click("Logbook")
  wait(1s)
  tab.hover("Close")
  click_in_place(tab)
  wait(200ms)
  tab.pointer_down()
  tab.point_at(css("canvas"), 1000, 375)
  wait(2s)
  tab.pointer_up()
  expect tab.is_visible("Take the pan")
  press_button(tab, "New gravel")
  expect tab.count(role(:dialog)) == 0
}

// Clicks or taps a point of the window, whatever lies there.
fn click_at(tab: BrowserTab, device: Device, x: F64, y: F64) {
  top = css(if tab.count(role(:dialog)) > 0 { "dialog" } else { "main" })
  box = tab.bounding_box(top)
  if device == :mouse {
    tab.point_at(top, x - box.x, y - box.y)
    click_in_place(tab)
  } else {
    tab.finger_down(top, x - box.x, y - box.y)
    tab.finger_up()
  }
}

fn middle_of(tab: BrowserTab, target: Str) -> (F64, F64) {
  box = tab.bounding_box(target)
  ((box.x + box.width / 2).round(), (box.y + box.height / 2).round())
}

// What's open, who has the pan, and where the focus is.
fn state_of(tab: BrowserTab) -> List<Text> {
  tab.texts(css("dialog h2, .controls button:first-child, button:focus"))
}

// Each of these opens or closes something. A click on the title is one outside the logbook.
// questions.tests has the buttons that need a pan that can be weighed.
const round_trip: List<Text> = [
  "Logbook", "Close", "Logbook", css("h1"), "Logbook", "Pan for the diamond", "Keep panning",
  "New gravel", "Throw it back",
]

test "whatever a click opens or closes, others within half a second and 30 pixels do nothing" {
  set_time_limit(600s)
  device = each(Device.all)
  tab = open_page(size: laptop)
  tab.press("s")
  tab.click("Just watch")
  for target in round_trip {
    wait(110ms)
    (before, (x, y)) = (state_of(tab), middle_of(tab, target))
    click_at(tab, device, x, y)
    wait(100ms)
    after = state_of(tab)
    expect after != before

    // The last of these comes 490 ms after the first click.
    for (right, down) in [(0.0, 0.0), (-30.0, 0.0), (18.0, -24.0)] {
      wait(130ms)
      click_at(tab, device, x + right, y + down)
      expect state_of(tab) == after
    }
  }
}

test "a click that's later or farther off counts, and so does a key" {
  set_time_limit(600s)
  device = each(Device.all)
  tab = open_page(size: laptop)
  for (gap, down) in [(510ms, 0.0), (0ms, 31.0)] {
    tab.press_in("Logbook", "enter")
    wait(600ms)
    (x, y) = middle_of(tab, "Close")
    click_at(tab, device, x, y)
    wait(gap)
    click_at(tab, device, x, y + down)
    tab.press_in("Just watch", "enter")
  }

  (x, y) = middle_of(tab, "Logbook")
  click_at(tab, device, x, y)
  tab.press("enter")
  expect tab.count(role(:dialog)) == 0

  // A click isn't blamed for what a key has just opened or closed.
  wait(600ms)
  (left, top) = middle_of(tab, "Take the pan")
  click_at(tab, device, left, top)
  tab.press_in("Logbook", "enter")
  click_at(tab, device, 600, 375)
  tab.press("escape")
  click_at(tab, device, left, top)
  expect tab.is_visible("Take the pan")
  click_at(tab, device, 600, 375)
  expect tab.is_visible("Just watch")
}

test "two quick clicks on Scoop the heap are two scoops" {
  set_time_limit(600s)
  tab = open_page(size: (640, 400))
  while counts(tab).in_heap < 7500 {
    hold_key(tab, "right", 6s)
    wait(2s)
  }

  before = counts(tab).in_heap
  click_twice(tab, "Scoop the heap")
  wait(5s)

  // A few may slide out again.
  expect before - counts(tab).in_heap > 6900
}
