// What the page's tests share for looking at the scene. Places are in pan radii.
import test_tabs { BrowserTab, TestColor, css, wait }
import ./page_helpers { open_page, pixel_of }

// Opens the page with the scene drawn, and takes the pan 0.3 seconds into the game.
pub fn open_drawn() -> BrowserTab {
  tab = open_page(is_drawn: true)
  wait(100ms)
  tab.click("Take the pan")
  tab
}

pub fn color_at(tab: BrowserTab, x: F64, y: F64) -> TestColor {
  (across, down) = pixel_of(x, y)
  tab.color_at(css("canvas"), across, down)
}

// Lets time pass without drawing, which is slow in a test, and then draws.
pub fn pass_time(tab: BrowserTab, time: Duration) {
  tab.set_gpu_drawing(false)
  wait(time)
  tab.set_gpu_drawing(true)
  wait(200ms)
}

// How many of 25 pixels around a place have a kind of color.
pub fn count_near(tab: BrowserTab, x: F64, y: F64, matches: fn(TestColor) -> Bool) -> Int {
  var count = 0
  for k in 0..25 {
    if matches(color_at(tab, x + F64(k % 5 - 2) * 0.03, y + F64(k / 5 - 2) * 0.03)) { count += 1 }
  }

  count
}

pub fn is_spray(color: TestColor) -> Bool { color.b > 110 and color.b > color.r }

pub fn is_quartz(color: TestColor) -> Bool { min(color.r, color.g) > 140 and color.b > 130 }
