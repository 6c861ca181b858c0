// The logbook's rules: the order of its entries, and what they add up to.
import json { Json }
import ./keepsake { Keepsake }
import ./weighing { Weighing }

// This is what's saved, under the name of its lot of gravel.
pub data Entry is Json { weighing: Weighing, weighed_at: Moment }

pub data Row { key lot: Text, entry: Entry }

// `rows` has the newest first. `rings` has those that some entry has.
pub data Logbook { rows: List<Row>, total_gold: Int, best: Row?, rings: List<Keepsake> }

pub fn Logbook.new(entries: Map<Text, Entry>) -> Logbook {
  spec rows = result.rows

  // Each entry shows once, newest first.
  claim is_permutation(rows, entries.map((lot, entry) => Row { lot, entry }))
  claim every k in 1..rows.size { rows[k - 1].entry.weighed_at >= rows[k].entry.weighed_at }

  // Helped or not, each counts toward the total and the rings.
  claim result.total_gold == rows.sum(row => row.entry.weighing.gold)
  claim every ring: Keepsake {
    result.rings.has(ring) == any row in rows { row.entry.weighing.ring == some(ring) }
  }

  claim is_best(result.best, rows)

  // Two tabs may weigh in at the same moment, and should still agree on the order.
  var sorted = entries.map((lot, entry) => Row { lot, entry })
  sorted.sort_by(row => (-row.entry.weighed_at.micros(), row.lot[..]))
  Logbook {
    total_gold: sorted.sum(row => row.entry.weighing.gold),
    best: best_of(sorted),
    rings: Keepsake.all.filter(ring => sorted.any(row => row.entry.weighing.ring == some(ring))),
    rows: sorted,
  }
}

// The best pan isn't helped, and no other that isn't has beaten it.
spec fn is_best(best: Row?, rows: [Row]) -> Bool {
  row = best else return every other in rows { other.entry.weighing.is_helped }
  rows.has(row) and not row.entry.weighing.is_helped and every other in rows {
    other.entry.weighing.is_helped or not beats(other.entry, row.entry)
  }
}

spec fn beats(one: Entry, other: Entry) -> Bool {
  (a, b) = (one.weighing, other.weighing)
  if a.gold != b.gold { return a.gold > b.gold }
  if a.grains != b.grains { return a.grains < b.grains }
  one.weighed_at < other.weighed_at
}

fn best_of(rows: [Row]) -> Row? {
  claim is_best(result, rows)

  // Of two that tie even in their time, the one that's listed later counts as the older.
  var best: Row? = none
  for row in rows {
    if row.entry.weighing.is_helped { continue }
    if best is some(leader) and rank(leader.entry) < rank(row.entry) { continue }
    best = row
  }

  best
}

// The lowest is the best.
fn rank(entry: Entry) -> (Int, Int, Moment) {
  (-entry.weighing.gold, entry.weighing.grains, entry.weighed_at)
}

// A new entry is the newest, even if the clock has been set back.
pub fn entry_for(weighing: Weighing, now: Moment, entries: Map<Text, Entry>) -> Entry {
  claim result.weighing == weighing

  var weighed_at = now
  for _, entry in entries { weighed_at = max(weighed_at, entry.weighed_at + 1ms) }

  Entry { weighing, weighed_at }
}
