import test_tabs { BrowserTab, becomes_true, css, role, wait }
import ./page_helpers { Device, open_page, reload, store_entry }
import ./weighing { unhelped }

with test_tabs

// Opens the logbook, in a browser that has these saved, oldest first.
fn open_logbook_of(pans: [Weighing], device: Device = :mouse, has_gpu: Bool = false) -> BrowserTab {
  tab = open_page(device, size: if has_gpu { (640, 400) } else { (1280, 800) }, has_gpu: has_gpu)
  for index, weighing in pans { store_entry(tab, "{index}", weighing, at_second: index) }

  reload(tab, has_gpu: has_gpu)
  tab.click("Logbook")
  wait(100ms)
  tab
}

const lines = css(".entries tbody tr:has(td)")

test "an empty logbook says how to begin, and has five empty places" {
  tab = open_logbook_of([])
  expect tab.has_text(css(".invitation"), "under 2,000 grains")
  expect tab.texts(css(".tallies p")) == ["0", "None yet"] and tab.count(lines) == 0
  expect tab.count(css(".tray .vacant")) == 5 and tab.count(css(".tray .jewel")) == 0
  expect tab.is_visible("This page needs WebGPU.") and tab.count(ring_buttons) == 0
  tab.press("escape")
  expect not tab.is_visible(role(:dialog)) and tab.is_focused("Logbook")
}

const helped = Weighing { ..unhelped(300, 1500, ring: :ruby, seconds: 3665), is_helped: true }

test "a helped pan has its ring and its gold counted, but isn't the best" {
  tab = open_logbook_of([helped])
  expect tab.texts(css(".tallies p")) == ["300", "None yet"] and tab.count(css(".invitation")) == 0
  expect tab.texts(css(".tray q")) == ["E. to M., June 1849"]
}

test "the logbook says why there's no best pan, until even the least is unhelped" {
  why = "A helped pan is never the best."
  tab = open_logbook_of([Weighing { ..helped, ring: none }])
  expect tab.texts(css(".best p")) == ["None yet"] and tab.is_visible(why)
  store_entry(tab, "1", unhelped(1, 1), at_second: 1)
  wait(100ms)
  expect tab.texts(css(".best p")) == ["1 gold in 1 grain"] and not tab.is_visible(why)
}

test "four lots show newest first, with their total, the best and two rings" {
  tab = open_logbook_of([
    helped,
    unhelped(296, 1900),
    unhelped(296, 1200, ring: :amethyst),
    unhelped(296, 1200, seconds: 65),
  ])
  expect tab.texts(lines) == [
    "Careful 296 1,200 1:05",
    "Careful Best 296 1,200 2:07",
    "Careful 296 1,900 2:07",
    "Every flake Helped 300 1,500 61:05",
  ]

  expect tab.name_of(css(".entries tr:has(.primary) .jewel")) == "amethyst ring"
  expect tab.count(css(".entries .jewel")) == 2
  expect tab.texts(css(".tallies p")) == ["1,188", "296 gold in 1,200 grains"]
  expect tab.texts(css(".tray li")) == [
    "Still lost",
    "E. to M., June 1849",
    "Still lost",
    "Worth more than the claim",
    "Still lost",
  ]
  expect tab.attribute(css(".tray li:nth-child(2) .stone"), "fill") == "rgb(240 24 72)"
  expect tab.attribute(css(".tray li:nth-child(4) .stone"), "fill") == "rgb(168 72 240)"
}

test "a saved entry that can't be read, or has 301 gold, is left out, and the rest are kept" {
  tab = open_logbook_of([unhelped(300, 1500, ring: :ruby), unhelped(240, 900), unhelped(1, 1)])
  saved = tab.stored_file("logbook/0") else panic("it was just stored")
  tab.store_file("logbook/0", saved.text().replace("300", "301").bytes)
  tab.store_file("logbook/2", [0xff, 0])
  reload(tab, has_gpu: false)
  tab.click("Logbook")
  wait(100ms)
  expect tab.texts(lines) == ["Careless Best 240 900 2:07"] and tab.count(css(".jewel")) == 0
}

// These have long words and numbers, and each has its own count of grains.
fn many_pans() -> List<Weighing> {
  List.filled_by(200, k => Weighing {
    ..unhelped(300, 1800 + k, ring: Keepsake.all[k % 5], seconds: 36_000),
    is_helped: k != 100,
  })
}

// The texts of the matches that show whole in the logbook, below its heading.
fn readable(tab: BrowserTab, target: Str) -> List<Text> {
  (book, heading) = (tab.bounding_box(css(".logbook")), tab.bounding_box(css(".logbook header")))
  texts = tab.texts(target)
  var found = List<Text>()
  for index, box in tab.bounding_boxes(target) {
    is_across = book.x <= box.x and box.x + box.width <= book.x + book.width
    is_down = heading.y + heading.height <= box.y and box.y + box.height <= book.y + book.height
    if is_across and is_down { found.push(texts[index]) }
  }

  found
}

test "on the smallest phones, five rings and 200 entries can all be read by scrolling down" {
  set_time_limit(600s)
  (width, height) = each((320, 500), (640, 320))
  tab = open_logbook_of(many_pans(), device: :touch_screen)
  tab.resize(width, height)
  wait(100ms)
  book = tab.bounding_box(css(".logbook"))
  expect 0 <= book.x <= F64(width) - book.width and 0 <= book.y <= F64(height) - book.height

  var rings = Set<Text>(), seen = Set<Text>()
  for _ in 0..200 {
    for ring in readable(tab, css(".tray li")) { rings.add(ring) }
    for line in readable(tab, lines) { seen.add(line) }
    expect not tab.overflows_horizontally(css(".logbook, .entries, .entries td, .tray li"))
    if seen.size == 200 { break }

    // A swipe is slow in a test, so the wheel takes over once it has reached the entries.
    if seen.size < 10 {
      tab.finger_down(css(".logbook"), 150, book.height - 20)
      tab.finger_move(css(".logbook"), 150, book.height - 120)
      tab.finger_up()
    } else {
      tab.scroll_by(css(".logbook"), 0, book.height - 140)
    }

    wait(100ms)
  }

  expect rings.size == 5 and seen.size == 200
  expect tab.bounding_box(role(:button, "Close")).height >= 44
  tab.tap("Close")
  expect tab.count(role(:dialog)) == 0
}

test "the keyboard alone opens a long logbook, scrolls to its oldest entry and closes it" {
  set_time_limit(600s)
  tab = open_logbook_of(many_pans())
  tab.reload()
  tab.press("tab")
  tab.press("enter")
  wait(100ms)
  oldest = "Every flake Helped 300 1,800 600:00"
  expect tab.is_focused("Close") and not readable(tab, lines).has(oldest)
  for _ in 0..30 {
    tab.press("pagedown")
    wait(200ms)
  }

  expect readable(tab, lines).has(oldest)
  tab.press("enter")
  expect tab.count(role(:dialog)) == 0
}

// ## Panning for a missing ring

const ring_buttons = css(".tray button")

const five_buttons: List<Text> = [
  "Pan for the emerald",
  "Pan for the ruby",
  "Pan for the sapphire",
  "Pan for the amethyst",
  "Pan for the diamond",
]

test "each empty place has a button that names its stone, and keeps its engraving secret" {
  set_time_limit(600s)
  tab = open_logbook_of([helped, unhelped(296, 1200, ring: :amethyst)], has_gpu: true)
  expect tab.texts(ring_buttons)
    == ["Pan for the emerald", "Pan for the sapphire", "Pan for the diamond"]
  shown = Keepsake.all.filter(ring => tab.has_text(css(".logbook"), ring.inscription))
  expect shown == [Keepsake.ruby, Keepsake.amethyst]
}

test "a logbook with all five rings has no buttons for them" {
  set_time_limit(600s)
  tab = open_logbook_of(Keepsake.all.map(ring => unhelped(296, 1200, ring: ring)), has_gpu: true)
  expect tab.count(css(".tray .jewel")) == 5 and tab.count(ring_buttons) == 0
}

test "an empty logbook has five buttons, but only while there's a GPU" {
  set_time_limit(600s)
  tab = open_logbook_of([], has_gpu: true)
  expect tab.texts(ring_buttons) == five_buttons
  tab.lose_gpu(missing_for: 3s)
  wait(100ms)
  expect five_buttons.all(label => tab.is_disabled(label))
  expect becomes_true(3s, () => tab.count(ring_buttons) == 0)
  expect becomes_true(5s, () => tab.texts(ring_buttons) == five_buttons)
  expect five_buttons.all(label => tab.is_enabled(label))
}

test "Enter closes a logbook that has just opened and keeps the gravel, and Tab reaches each ring" {
  set_time_limit(600s)
  tab = open_logbook_of([], has_gpu: true)
  tab.press("escape")
  wait(10s)
  tab.click("Logbook")
  wait(200ms)
  expect tab.is_focused("Close") and tab.texts(ring_buttons) == five_buttons
  tab.press("enter")
  wait(200ms)
  expect tab.count(role(:dialog)) == 0 and tab.is_visible("Take the pan")
  expect not tab.has_text(css(".advice"), "Gravel from the river")

  tab.press("enter")
  wait(200ms)
  for label in five_buttons {
    tab.press("tab")
    expect tab.is_focused(label)
  }

  tab.press("space")
  wait(200ms)
  expect tab.count(role(:dialog)) == 0 and tab.is_visible("Just watch")
  expect tab.has_text(css(".advice"), "Gravel from the river")
}

test "a ring's button that gets the focus isn't left under the heading" {
  set_time_limit(600s)
  tab = open_logbook_of(List.filled(20, unhelped(296, 1200)), has_gpu: true)
  (heading, button) = (tab.bounding_box(css(".logbook header")), tab.bounding_box(five_buttons[0]))
  tab.scroll_by(css(".logbook"), 0, button.y - heading.y - 10)
  wait(200ms)
  expect readable(tab, ring_buttons).is_empty()
  tab.press("tab")
  wait(200ms)
  expect tab.is_focused(five_buttons[0]) and readable(tab, ring_buttons) == five_buttons
}

test "on the smallest phones, each ring's button is 44 pixels tall, shows whole and can be tapped" {
  set_time_limit(600s)
  tab = open_logbook_of([], device: :touch_screen, has_gpu: true)
  for (width, height) in [(320, 500), (640, 320)] {
    tab.resize(width, height)
    for label in five_buttons {
      wait(200ms)
      tab.scroll_by(css(".logbook"), 0, 500)
      wait(200ms)
      expect readable(tab, ring_buttons).has(label) and tab.bounding_box(label).height == 44
      expect not tab.overflows_horizontally(css("html, .logbook, .tray li, .tray button"))
      tab.tap(label)
      wait(200ms)
      expect tab.count(role(:dialog)) == 0 and tab.is_visible("Just watch")
      tab.tap("Just watch")
      tab.tap("Logbook")
    }
  }
}
