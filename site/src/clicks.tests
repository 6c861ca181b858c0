import json
import test_tabs { BrowserTab, css, open_blank_tab, role, wait }
import ./keepsake { Keepsake }
import ./logbook { Entry }
import ./weighing { Weighing }

with test_tabs

const question = "Throw this pan back?"

fn open_with(rings: [Keepsake]) -> BrowserTab {
  tab = open_blank_tab()
  tab.add_gpu()
  tab.resize(440, 275)
  tab.set_frame_rate(10)
  tab.visit("/")
  tab.set_gpu_drawing(false)
  tab.resize(1200, 750)
  for ring in rings {
    weighing = Weighing { gold: 296, grains: 1200, ring, seconds: 127, is_helped: false }
    entry = Entry { weighing, weighed_at: Moment.from_seconds(0) }
    tab.store_file("logbook/{ring.name}", json.encode(entry).bytes)
  }

  wait(200ms)
  tab
}

fn pour(tab: BrowserTab, time: Duration) {
  tab.key_down("right")
  wait(time)
  tab.key_up("right")
}

// This clicks whatever is under the pointer by now.
fn click_again(tab: BrowserTab) {
  tab.pointer_down()
  tab.pointer_up()
}

pub fn click_twice(tab: BrowserTab, button: Str) {
  tab.hover(button)
  click_again(tab)
  wait(200ms)
  click_again(tab)
  wait(1s)
}

test "a double click on a ring's button doesn't answer its question" {
  set_time_limit(600s)
  tab = open_with([:ruby, :emerald])
  pour(tab, 5s)
  tab.click("Logbook")
  wait(1s)
  before = tab.texts(css("dd"))
  click_twice(tab, "Pan for the amethyst")
  expect tab.is_visible(question) and tab.texts(css("dd")) == before
  tab.click("Throw it back")
  wait(3s)
  expect tab.texts(css("dd")) == ["300", "0", "14,000", "0"]
}

test "a double click that closes the logbook doesn't take hold of the pan" {
  set_time_limit(600s)
  tab = open_with([])
  tab.click("Logbook")
  wait(1s)
  click_twice(tab, each("Close", "Pan for the diamond"))
  tab.click("New gravel")
  wait(200ms)
  expect tab.count(role(:dialog)) == 0
}

type Device = mouse | finger

fn press_at(tab: BrowserTab, device: Device, x: F64, y: F64) {
  top = css(if tab.count(role(:dialog)) > 0 { "dialog" } else { "main" })
  box = tab.bounding_box(top)
  if device == :mouse {
    tab.point_at(top, x - box.x, y - box.y)
    click_again(tab)
  } else {
    tab.finger_down(top, x - box.x, y - box.y)
    tab.finger_up()
  }
}

fn middle_of(tab: BrowserTab, target: Str) -> (F64, F64) {
  box = tab.bounding_box(target)
  ((box.x + box.width / 2).round(), (box.y + box.height / 2).round())
}

// What's open, who has the pan, and where the focus is.
fn state_of(tab: BrowserTab) -> List<Text> {
  tab.texts(css("dialog h2, .controls button:first-child, button:focus"))
}

// Each of these opens or closes something. A click on the title is one outside the logbook.
// entries.tests has the buttons that need a pan that can be weighed.
const round_trip: List<Text> = [
  "Logbook", "Close", "Logbook", css("h1"), "Logbook", "Pan for the diamond", "Keep panning",
  "New gravel", "Throw it back",
]

test "whatever a click opens or closes, others within half a second and 30 pixels do nothing" {
  set_time_limit(600s)
  device = each(Device.all)
  tab = open_with([])
  tab.press("s")
  tab.click("Just watch")
  for target in round_trip {
    wait(110ms)
    (before, (x, y)) = (state_of(tab), middle_of(tab, target))
    press_at(tab, device, x, y)
    wait(100ms)
    after = state_of(tab)
    expect after != before

    // The last of these comes 490 ms after the first click.
    for (right, down) in [(0.0, 0.0), (-30.0, 0.0), (18.0, -24.0)] {
      wait(130ms)
      press_at(tab, device, x + right, y + down)
      expect state_of(tab) == after
    }
  }
}

test "a click that's later or farther off counts, and so does a key" {
  set_time_limit(600s)
  device = each(Device.all)
  tab = open_with([])
  for (gap, down) in [(510ms, 0.0), (0ms, 31.0)] {
    tab.press_in("Logbook", "enter")
    wait(600ms)
    (x, y) = middle_of(tab, "Close")
    press_at(tab, device, x, y)
    wait(gap)
    press_at(tab, device, x, y + down)
    tab.press_in("Just watch", "enter")
  }

  (x, y) = middle_of(tab, "Logbook")
  press_at(tab, device, x, y)
  tab.press("enter")
  expect tab.count(role(:dialog)) == 0

  // A click isn't blamed for what a key has just opened or closed.
  wait(600ms)
  (left, top) = middle_of(tab, "Take the pan")
  press_at(tab, device, left, top)
  tab.press_in("Logbook", "enter")
  press_at(tab, device, 600, 375)
  tab.press("escape")
  press_at(tab, device, left, top)
  expect tab.is_visible("Take the pan")
  press_at(tab, device, 600, 375)
  expect tab.is_visible("Just watch")
}

test "two quick clicks on Scoop the heap are two scoops" {
  set_time_limit(600s)
  tab = open_with([])
  while grains_in_heap(tab) < 7500 {
    pour(tab, 6s)
    wait(2s)
  }

  before = grains_in_heap(tab)
  click_twice(tab, "Scoop the heap")
  wait(5s)

  // A few may slide out again.
  expect before - grains_in_heap(tab) > 6900
}

fn grains_in_heap(tab: BrowserTab) -> Int {
  tab.texts(css("dd"))[3].replace(",", "").to_int() else panic("not a count")
}
