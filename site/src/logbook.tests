import ./weighing { unhelped }

const noon = Moment.from_seconds(1_800_000_000)

fn write(edit entries: Map<Text, Entry>, lot: Str, weighing: Weighing, now: Moment = noon) {
  entry = entry_for(weighing, now, entries)
  entries[lot] = entry
}

test "an empty logbook has no gold, no best pan and no rings" {
  expect Logbook(Map()) == Logbook { rows: [], total_gold: 0, best: none, rings: [] }
}

test "weighing the same gravel again replaces its entry, even for the worse" {
  var entries = Map<Text, Entry>()
  write(edit entries, "A", unhelped(297, 1900, ring: :ruby))
  write(edit entries, "A", unhelped(240, 300))
  book = Logbook(entries)
  expect book.rows.map(row => row.entry.weighing) == [unhelped(240, 300)]
  expect book.total_gold == 240 and book.rings.is_empty()
}

test "the best pan is unhelped, and has the most gold, then the fewest grains, then is the older" {
  var entries = Map<Text, Entry>()
  write(edit entries, "A", Weighing { ..unhelped(300, 1500, ring: :ruby), is_helped: true })
  expect Logbook(entries).best is none
  write(edit entries, "B", unhelped(296, 1900))
  write(edit entries, "C", unhelped(296, 1200, ring: :amethyst))
  write(edit entries, "D", unhelped(296, 1200, seconds: 50))
  book = Logbook(entries)
  expect book.rows.map(row => row.lot) == ["D", "C", "B", "A"] and book.best?.lot == "C"
  expect book.total_gold == 1188 and book.rings == [:ruby, :amethyst]

  write(edit entries, "C", unhelped(296, 1200))
  expect Logbook(entries).rows[0].lot == "C" and Logbook(entries).best?.lot == "D"
}

type Few = Int where 0 <= it <= 3
data Visit { lot: Few, gold: Few, grains: Few, is_helped: Bool, clock: i8 }

test "however the clock jumps, the logbook is like a list with each weighing put on top" (
  visits: List<Visit>,
) {
  var entries = Map<Text, Entry>(), model = List<(Text, Weighing)>()
  for visit in visits {
    lot = "{visit.lot}"
    weighing = Weighing { ..unhelped(visit.gold, 10 + visit.grains), is_helped: visit.is_helped }
    write(edit entries, lot, weighing, now: noon + 1ms * visit.clock)
    model = [(lot, weighing)] + model.filter(other => other.0 != lot)
  }

  book = Logbook(entries)
  expect book.rows.map(row => (row.lot, row.entry.weighing)) == model
  candidates = model.reversed().filter(pair => not pair.1.is_helped)
  expect book.best?.lot == candidates.sorted_by(pair => (-pair.1.gold, pair.1.grains)).first()?.0
}

const saved = `{"weighing":{"gold":300,"grains":301,"ring":"ruby","seconds":127,"is_helped":false},"weighed_at":"2027-01-15T08:00:00.000Z"}`

test "a saved entry reads back, unless it's damaged or no weighing could give it" {
  entry = Entry { weighing: unhelped(300, 301, ring: :ruby, seconds: 127), weighed_at: noon }
  expect json.encode(entry) == saved and json.try_decode<Entry>(saved) == entry

  (was, now) = each(
    (`300,"grains":301`, `301,"grains":1500`),
    ("300", "-1"),
    ("300", "299.5"),
    ("301", "2000"),
    ("301", "300"),
    (`301,"ring":"ruby"`, "299"),
    ("ruby", "opal"),
    ("127", "-1"),
    (`,"is_helped":false`, ""),
    ("2027", "soon"),
    ("}", ""),
  )
  expect json.try_decode<Entry>(saved.replace(was, now)) is none
}

test "an entry that's dated in the far future doesn't stop the next from being saved as the newest" {
  late = saved.replace("2027-01-15T08:00:00.000Z", "9999-12-31T23:59:59.999Z")
  var entries = Map<Text, Entry>()
  entries["A"] = json.decode<Entry>(late)
  write(edit entries, "B", unhelped(1, 1))
  expect Logbook(entries).rows[0].lot == "B"
  expect json.try_decode<Entry>(json.encode(entries["B"])) == entries["B"]
}
