import shading { Vec2, direction, vec2 }
import test_tabs { BoundingBox, BrowserTab, becomes_true, css, role, wait }
import ./layout { Area, Layout, cutaway_size, heap_radius }
import ./page_helpers { Device, counts, open_page }
import ./report { Advice }

with test_tabs

// The window, and where the scene should be in it.
data Screen { window: BoundingBox, layout: Layout }

fn screen_of(tab: BrowserTab) -> Screen {
  (window, box) = (tab.bounding_box(css("canvas")), tab.bounding_box(css(".clearing")))
  size = vec2(F32(window.width), F32(window.height))
  clearing = Area {
    top_left: vec2(F32(box.x), F32(box.y)) / size,
    size: vec2(F32(box.width), F32(box.height)) / size,
  }

  Screen { window, layout: Layout(size.x / size.y, clearing) }
}

fn Screen.pixel_at(self, place: Vec2) -> (F64, F64) {
  point = @layout.window_point(place)
  (F64(point.x) * @window.width, F64(point.y) * @window.height)
}

fn Screen.box_around(self, center: Vec2, size: Vec2) -> BoundingBox {
  ((x, y), (right, bottom)) = (@pixel_at(center - size / 2), @pixel_at(center + size / 2))
  BoundingBox { x, y, width: right - x, height: bottom - y }
}

fn is_inside(box: BoundingBox, outer: BoundingBox) -> Bool {
  0 <= box.x - outer.x <= outer.width - box.width
    and 0 <= box.y - outer.y <= outer.height - box.height
}

fn expect_nothing_covered(tab: BrowserTab) {
  screen = screen_of(tab)
  pan = screen.box_around(Vec2.zero(), vec2(2.14, 2.14))
  slice = screen.box_around(screen.layout.cutaway, cutaway_size)
  heap = screen.box_around(screen.layout.heap, vec2(2, 2) * heap_radius)
  expect [pan, slice, heap].all(part => is_inside(part, screen.window)) and pan.width > 120
  expect is_inside(tab.bounding_box(css(".caption")), slice)

  words = css(".summary, .advice, .keys, button")
  panels = tab.bounding_boxes(words)
  expect not tab.overflows_horizontally(words)
  for index, panel in panels {
    expect is_inside(panel, screen.window)
    expect not panels[..index].any(other => other.overlaps(panel))
    expect not [pan, slice, heap].any(part => part.overlaps(panel))
  }
}

test "in a short window, nothing is covered once the ring is found and the heap is large" {
  set_time_limit(600s)
  device = each(Device.all)
  tab = open_page(device, size: (667, 331))
  wait(100s)
  expect tab.has_text(css(".ring"), "engraved") and counts(tab).in_heap > 10_000
  expect tab.is_visible(css(".keys")) == (device == :mouse)
  for (width, height) in [(667, 331), (844, 340), (683, 330)] {
    tab.resize(width, height)
    wait(100ms)
    expect_nothing_covered(tab)
  }
}

test "on the smallest phone, the longest words clear the scene, and a drag past the rim pours" {
  set_time_limit(600s)
  tab = open_page(:touch_screen, size: (320, 500))
  for _ in 0..2 { tab.click("New gravel") }
  for _ in 0..300 {
    if tab.has_text(css(".ring"), "amethyst") and tab.is_visible(Advice.pour.words) { break }
    wait(1s)
  }

  expect tab.has_text(css(".ring"), "amethyst") and tab.is_visible(Advice.pour.words)
  expect_nothing_covered(tab)

  // The copper rim is drawn where it was taken to be.
  tab.click("Take the pan")
  wait(3s)
  tab.set_gpu_drawing(true)
  wait(200ms)
  screen = screen_of(tab)
  for turn in 0..8 {
    (x, y) = screen.pixel_at(direction(F32(turn) * 0.785) * 1.04)
    color = tab.color_at(css("canvas"), x, y)
    expect color.r > color.g + 15 and color.g > color.b
  }

  tab.set_gpu_drawing(false)
  (x, inside, past) = (160.0, screen.pixel_at(vec2(0, -0.6)).1, screen.pixel_at(vec2(0, -1.1)).1)
  tab.finger_down(css("canvas"), x, inside)
  wait(1s)
  expect not tab.is_visible(Advice.pour.words)
  tab.finger_move(css("canvas"), x, past)
  expect becomes_true(1s, () => tab.is_visible(Advice.pour.words))
}

test "even in a window that's far too small, a browser without WebGPU is told so" {
  tab = open_page(size: (300, 200), has_gpu: false)
  expect is_inside(tab.bounding_box(role(:alert)), tab.bounding_box(css("canvas")))
}

// These are the smallest windows, the most lopsided, and those on each side of a change of style.
// After its width and height, each has the pan's least width with a touch screen and with a mouse.
const windows = [
  (640, 320, 214, 203),
  (3000, 320, 214, 203),
  (640, 420, 260, 260),
  (640, 421, 260, 260),
  (640, 639, 260, 260),
  (1000, 700, 439, 439),
  (1001, 560, 408, 408),
  (1001, 561, 389, 389),
  (1001, 1000, 437, 437),
  (1280, 800, 561, 561),
  (320, 500, 141, 129),
  (375, 553, 171, 161),
  (500, 500, 198, 181),
  (320, 1900, 258, 258),
  (1000, 1000, 439, 439),
  (1001, 1001, 439, 439),
  (1080, 1900, 733, 733),
]

// test/panels.mjs tries all the other words.
test "in any window that's large enough, the panels leave the whole scene clear" {
  set_time_limit(600s)
  tab = open_page(each(Device.all), size: (640, 320))
  for (width, height, _, _) in windows {
    tab.resize(width, height)
    wait(100ms)
    expect_nothing_covered(tab)
  }
}

test "the panels leave the pan its least width in each window" {
  set_time_limit(600s)
  device = each(Device.all)
  tab = open_page(device, size: (640, 320))
  for (width, height, by_touch, by_mouse) in windows {
    tab.resize(width, height)
    wait(100ms)
    pan = screen_of(tab).box_around(Vec2.zero(), vec2(2.14, 2.14))
    expect pan.width >= F64(if device == :mouse { by_mouse } else { by_touch })
  }
}

const key_hint = "Hold S to swirl, arrows to tilt."

test "in any computer's window, there's room to say which keys to hold" {
  set_time_limit(600s)
  tab = open_page()

  // The first is a laptop's window that's zoomed to 150%.
  sizes = [
    (910, 430), (1280, 800), (1001, 521), (1000, 700), (683, 330), (800, 800), (1080, 1900),
    (320, 500),
  ]
  for (width, height) in sizes {
    tab.resize(width, height)
    wait(100ms)
    expect tab.is_visible(key_hint)
    expect_nothing_covered(tab)
  }
}

test "a phone isn't told about keys" {
  set_time_limit(600s)
  tab = open_page(:touch_screen, size: (390, 700))
  expect tab.is_visible("New gravel") and not tab.is_visible(key_hint)
}

test "the question and its answers show whole in the smallest windows" {
  set_time_limit(600s)
  tab = open_page(each(Device.all), size: (640, 320))
  tab.press("s")
  tab.click("New gravel")
  for (width, height) in [(640, 320), (320, 500)] {
    tab.resize(width, height)
    wait(200ms)
    dialog = tab.bounding_box(css("dialog"))
    expect is_inside(dialog, screen_of(tab).window)
      and not tab.overflows_horizontally(css("dialog"))
    expect tab.bounding_boxes(css("dialog :is(h2, p, button)")).all(box => is_inside(box, dialog))
  }
}
