import shading { Vec2, direction, vec2 }
import test_tabs { BoundingBox, BrowserTab, becomes_true, css, role, wait }
import ./layout { Area, Layout, cutaway_size, heap_radius }
import ./page_helpers { Device, counts, open_page }
import ./report { Advice }

with test_tabs

// The window, and where the scene should be in it.
data Screen { window: BoundingBox, layout: Layout }

fn screen_of(tab: BrowserTab) -> Screen {
  (window, box) = (tab.bounding_box(css("canvas")), tab.bounding_box(css(".clearing")))
  size = vec2(F32(window.width), F32(window.height))
  clearing = Area {
    top_left: vec2(F32(box.x), F32(box.y)) / size,
    size: vec2(F32(box.width), F32(box.height)) / size,
  }

  Screen { window, layout: Layout(size.x / size.y, clearing) }
}

fn Screen.pixel_at(self, place: Vec2) -> (F64, F64) {
  point = @layout.window_point(place)
  (F64(point.x) * @window.width, F64(point.y) * @window.height)
}

fn Screen.box_around(self, center: Vec2, size: Vec2) -> BoundingBox {
  ((x, y), (right, bottom)) = (@pixel_at(center - size / 2), @pixel_at(center + size / 2))
  BoundingBox { x, y, width: right - x, height: bottom - y }
}

fn is_inside(box: BoundingBox, outer: BoundingBox) -> Bool {
  0 <= box.x - outer.x <= outer.width - box.width
    and 0 <= box.y - outer.y <= outer.height - box.height
}

fn expect_nothing_covered(tab: BrowserTab) {
  screen = screen_of(tab)
  pan = screen.box_around(Vec2.zero(), vec2(2.14, 2.14))
  slice = screen.box_around(screen.layout.cutaway, cutaway_size)
  heap = screen.box_around(screen.layout.heap, vec2(2, 2) * heap_radius)
  expect [pan, slice, heap].all(part => is_inside(part, screen.window)) and pan.width > 120
  expect is_inside(tab.bounding_box(css(".caption")), slice)

  words = css(".summary, .advice, .keys, button")
  panels = tab.bounding_boxes(words)
  expect not tab.overflows_horizontally(words)
  for index, panel in panels {
    expect is_inside(panel, screen.window)
    expect not panels[..index].any(other => other.overlaps(panel))
    expect not [pan, slice, heap].any(part => part.overlaps(panel))
  }
}

test "in a short window, nothing is covered once the ring is found and the heap is large" {
  set_time_limit(600s)
  device = each(Device.all)
  tab = open_page(device, size: (667, 331))
  wait(100s)
  expect tab.has_text(css(".ring"), "engraved") and counts(tab).in_heap > 10_000
  expect tab.is_visible(css(".keys")) == (device == :mouse)
  for (width, height) in [(667, 331), (844, 340), (683, 330)] {
    tab.resize(width, height)
    wait(100ms)
    expect_nothing_covered(tab)
  }
}

test "on the smallest phone, the longest words clear the scene, and a drag past the rim pours" {
  set_time_limit(600s)
  tab = open_page(:touch_screen, size: (320, 500))
  for _ in 0..2 { tab.click("New gravel") }
  for _ in 0..300 {
    if tab.has_text(css(".ring"), "amethyst") and tab.is_visible(Advice.pour.words) { break }
    wait(1s)
  }

  expect tab.has_text(css(".ring"), "amethyst") and tab.is_visible(Advice.pour.words)
  expect_nothing_covered(tab)

  // The copper rim is drawn where it was taken to be.
  tab.click("Take the pan")
  wait(3s)
  tab.set_gpu_drawing(true)
  wait(200ms)
  screen = screen_of(tab)
  for turn in 0..8 {
    (x, y) = screen.pixel_at(direction(F32(turn) * 0.785) * 1.04)
    color = tab.color_at(css("canvas"), x, y)
    expect color.r > color.g + 15 and color.g > color.b
  }

  tab.set_gpu_drawing(false)
  (x, inside, past) = (160.0, screen.pixel_at(vec2(0, -0.6)).1, screen.pixel_at(vec2(0, -1.1)).1)
  tab.finger_down(css("canvas"), x, inside)
  wait(1s)
  expect not tab.is_visible(Advice.pour.words)
  tab.finger_move(css("canvas"), x, past)
  expect becomes_true(1s, () => tab.is_visible(Advice.pour.words))
}

test "even in a window that's far too small, a browser without WebGPU is told so" {
  tab = open_page(size: (300, 200), has_gpu: false)
  expect is_inside(tab.bounding_box(role(:alert)), tab.bounding_box(css("canvas")))
}

// These are the smallest windows, the most lopsided, and those on each side of a change of style.
const windows = [
  (640, 320), (3000, 320), (640, 420), (640, 421), (640, 639), (1000, 700), (1001, 560),
  (1001, 561), (1001, 1000), (1280, 800), (320, 500), (375, 553), (500, 500), (320, 1900),
  (1000, 1000), (1001, 1001), (1080, 1900),
]

// test/panels.mjs tries all the other words.
test "in any window that's large enough, the panels leave the whole scene clear" {
  set_time_limit(600s)
  tab = open_page(each(Device.all), size: (640, 320))
  for (width, height) in windows {
    tab.resize(width, height)
    wait(100ms)
    expect_nothing_covered(tab)
  }
}

// The pan's width in each of those windows, before there was a logbook.
table earlier_pan_widths(device: Device) -> [Int] {
  :touch_screen => [237, 237, 288, 288, 288, 487, 453, 432, 485, 623, 156, 190, 219, 286, 487, 487, 814]
  :mouse        => [225, 225, 288, 288, 288, 487, 453, 432, 485, 623, 143, 178, 201, 286, 487, 487, 814]
}

test "the pan loses at most a tenth of its width to the target and the two buttons" {
  set_time_limit(600s)
  device = each(Device.all)
  tab = open_page(device, size: (640, 320))
  for index, (width, height) in windows {
    tab.resize(width, height)
    wait(100ms)
    pan = screen_of(tab).box_around(Vec2.zero(), vec2(2.14, 2.14))
    expect pan.width >= F64(earlier_pan_widths(device)[index]) * 0.9
  }
}

test "the question and its answers show whole in the smallest windows" {
  set_time_limit(600s)
  tab = open_page(each(Device.all), size: (640, 320))
  tab.press("s")
  tab.click("New gravel")
  for (width, height) in [(640, 320), (320, 500)] {
    tab.resize(width, height)
    wait(200ms)
    dialog = tab.bounding_box(css("dialog"))
    expect is_inside(dialog, screen_of(tab).window)
      and not tab.overflows_horizontally(css("dialog"))
    expect tab.bounding_boxes(css("dialog :is(h2, p, button)")).all(box => is_inside(box, dialog))
  }
}
