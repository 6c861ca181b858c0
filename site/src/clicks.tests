import json
import test_tabs { BrowserTab, css, open_blank_tab, role, wait }
import ./keepsake { Keepsake }
import ./logbook { Entry }
import ./weighing { Weighing }

with test_tabs

const question = "Throw this pan back?"

fn open_with(rings: [Keepsake]) -> BrowserTab {
  tab = open_blank_tab()
  tab.add_gpu()
  tab.resize(1200, 750)
  tab.set_frame_rate(10)
  tab.visit("/")
  tab.set_gpu_drawing(false)
  for ring in rings {
    weighing = Weighing { gold: 296, grains: 1200, ring, seconds: 127, is_helped: false }
    entry = Entry { weighing, weighed_at: Moment.from_seconds(0) }
    tab.store_file("logbook/{ring.name}", json.encode(entry).bytes)
  }

  wait(200ms)
  tab
}

fn pour(tab: BrowserTab, time: Duration) {
  tab.key_down("right")
  wait(time)
  tab.key_up("right")
}

// This clicks whatever is under the pointer by now.
fn click_again(tab: BrowserTab) {
  tab.pointer_down()
  tab.pointer_up()
}

fn click_twice(tab: BrowserTab, button: Str) {
  tab.hover(button)
  click_again(tab)
  wait(200ms)
  click_again(tab)
  wait(1s)
}

test "a double click on a ring's button doesn't answer its question" {
  set_time_limit(600s)
  tab = open_with([:ruby, :emerald])
  pour(tab, 5s)
  tab.click("Logbook")
  wait(1s)
  before = tab.texts(css("dd"))
  click_twice(tab, "Pan for the amethyst")
  expect tab.is_visible(question) and tab.texts(css("dd")) == before
  tab.click("Throw it back")
  wait(3s)
  expect tab.texts(css("dd")) == ["300", "0", "14,000", "0"]
}

test "a double click that closes the logbook doesn't take hold of the pan" {
  set_time_limit(600s)
  tab = open_with([])
  tab.click("Logbook")
  wait(1s)
  click_twice(tab, each("Close", "Pan for the diamond"))
  tab.click("New gravel")
  wait(200ms)
  expect tab.count(role(:dialog)) == 0
}
