import json
import test_tabs { BrowserTab, css, open_blank_tab, role, wait }
import ./logbook { Entry }

with test_tabs

fn pan(gold: Int, grains: Int, ring: Keepsake? = none, seconds: Int = 127) -> Weighing {
  Weighing { gold, grains, ring, seconds, is_helped: false }
}

// Opens the logbook, in a browser that has these saved, oldest first, and has no WebGPU.
fn open_with(pans: [Weighing]) -> BrowserTab {
  tab = open_blank_tab()
  tab.visit("/")
  for index, weighing in pans {
    entry = Entry { weighing, weighed_at: Moment.from_seconds(index) }
    tab.store_file("logbook/{index}", json.encode(entry).bytes)
  }

  reopen(tab)
  tab
}

fn reopen(tab: BrowserTab) {
  tab.reload()
  tab.click("Logbook")
  wait(100ms)
}

const lines = css(".entries tbody tr:has(td)")

test "an empty logbook says how to begin, and has five empty places" {
  tab = open_with([])
  expect tab.has_text(css(".invitation"), "under 2,000 grains")
  expect tab.texts(css(".tallies p")) == ["0", "None yet"] and tab.count(lines) == 0
  expect tab.count(css(".tray .vacant")) == 5 and tab.count(css(".tray .jewel")) == 0
  tab.press("escape")
  expect not tab.is_visible(role(:dialog)) and tab.is_focused("Logbook")
}

const helped = Weighing { ..pan(300, 1500, ring: :ruby, seconds: 3665), is_helped: true }

test "a helped pan has its ring and its gold counted, but isn't the best" {
  tab = open_with([helped])
  expect tab.texts(css(".tallies p")) == ["300", "None yet"] and tab.count(css(".invitation")) == 0
  expect tab.texts(css(".tray q")) == ["E. to M., June 1849"]
}

test "four lots show newest first, with their total, the best and two rings" {
  tab = open_with([
    helped,
    pan(296, 1900),
    pan(296, 1200, ring: :amethyst),
    pan(296, 1200, seconds: 65),
  ])
  expect tab.texts(lines) == [
    "Careful 296 1,200 1:05",
    "Careful Best 296 1,200 2:07",
    "Careful 296 1,900 2:07",
    "Every flake Helped 300 1,500 61:05",
  ]

  expect tab.name_of(css(".entries tr:has(.primary) .jewel")) == "amethyst ring"
  expect tab.count(css(".entries .jewel")) == 2
  expect tab.texts(css(".tallies p")) == ["1,188", "296 gold in 1,200 grains"]
  expect tab.texts(css(".tray li")) == [
    "Still lost",
    "E. to M., June 1849",
    "Still lost",
    "Worth more than the claim",
    "Still lost",
  ]
  expect tab.attribute(css(".tray li:nth-child(2) .stone"), "fill") == "rgb(240 24 72)"
  expect tab.attribute(css(".tray li:nth-child(4) .stone"), "fill") == "rgb(168 72 240)"
}

test "a saved entry that can't be read, or has 301 gold, is left out, and the rest are kept" {
  tab = open_with([pan(300, 1500, ring: :ruby), pan(240, 900), pan(1, 1)])
  saved = tab.stored_file("logbook/0") else panic("it was just stored")
  tab.store_file("logbook/0", saved.text().replace("300", "301").bytes)
  tab.store_file("logbook/2", [0xff, 0])
  reopen(tab)
  expect tab.texts(lines) == ["Careless Best 240 900 2:07"] and tab.count(css(".jewel")) == 0
}
