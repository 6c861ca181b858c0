// The open logbook.
import fields
import icons { Icon }
import extra/data_table
import widgets/dialog
import ./entries
import ./gpu_status { GameButtons }
import ./keepsake { Keepsake }
import ./logbook { Row }
import ./weighing { Weighing, target_load }

pub view OpenLogbook(
  just_weighed: Weighing?,
  buttons: GameButtons,
  on.pan_for: Keepsake,
  on.close,
) {
  live book = entries.book

  <dialog.Dialog class="logbook light" aria-label="Logbook" on.close={on.close()}>
    <header>
      <h2>"Logbook"</h2>
      <button autofocus on.click={on.close()}><Icon name={icons.x}/>"Close"</button>
    </header>
    if just_weighed is some(weighing) { <Result weighing={weighing}/> }
    if entries.is_unsaved {
      <p class="alert warning" role="alert">
        "This logbook isn’t saved, because the browser won’t store it. What you add lasts for this visit."
      </p>
    }
    if @book.rows.is_empty() and not entries.is_loading {
      <p class="invitation">
        "No pans yet. Take the pan, wash it down to under {target_load.with_commas()} grains, "
        "keeping all the gold that you can, and press Weigh in."
      </p>
    }
    <div class="tallies">
      <section class="total"><h3>"Total gold"</h3><p>{@book.total_gold.with_commas()}</p></section>
      <section class="best">
        <h3>"Best pan"</h3>
        if @book.best is some(best) {
          <p>{counts_of(best.entry.weighing)}</p>
        } else {
          <p>"None yet"</p>
          if not @book.rows.is_empty() { <small>"A helped pan is never the best."</small> }
        }
      </section>
    </div>
    // Until the entries have been read, a place may only seem empty.
    <RingTray
      rings={@book.rings}
      buttons={if entries.is_loading { :hidden } else { buttons }}
      on.pan_for={on.pan_for(value)}
    />
    if not @book.rows.is_empty() { <EntryTable rows={@book.rows} best={@book.best?.lot}/> }
  </dialog.Dialog>
}

fn counts_of(weighing: Weighing) -> Text {
  "{weighing.gold} gold in {weighing.grains.with_commas()} {if weighing.grains == 1 { "grain" } else { "grains" }}"
}

// This comes first, so that the new entry shows without scrolling in any window.
view Result(weighing: Weighing) {
  <section class="result" role="status">
    <div>
      <h3>"Just weighed"</h3>
      <p class="grade">
        {weighing.grade().words}
        if weighing.is_helped { " " <span class="badge">"Helped"</span> }
      </p>
      <p>"{counts_of(weighing)}, after {weighing.time_text()}"</p>
    </div>
    if weighing.ring is some(ring) { <RingPicture ring={ring}/> }
  </section>
}

view RingTray(rings: List<Keepsake>, buttons: GameButtons, on.pan_for: Keepsake) {
  <section class="tray">
    <h3>"Rings: {rings.size} of {Keepsake.all.size}"</h3>
    <ul>
      for ring in Keepsake.all {
        if rings.has(ring) {
          <li><RingPicture ring={ring}/><q>{ring.inscription}</q></li>
        } else {
          <li class="vacant">
            <svg viewBox="0 0 40 48" aria-hidden="true"><circle cx="20" cy="31" r="13.5"/></svg>
            "Still lost"
            if buttons != :hidden {
              <button disabled={buttons != :enabled} on.click={on.pan_for(ring)}>
                "Pan for the {ring.name}"
              </button>
            }
          </li>
        }
      }
    </ul>
  </section>
}

view RingPicture(ring: Keepsake) {
  (red, green, blue) = (ring.color >> 16, (ring.color >> 8) & 0xff, ring.color & 0xff)

  <svg class="jewel" viewBox="0 0 40 48" role="img" aria-label="{ring.name} ring">
    <circle class="band" cx="20" cy="31" r="13.5"/>
    <path class="shine" d="M8.3 24.2a13.5 13.5 0 0 0 1 15M31.7 37.8a13.5 13.5 0 0 0 1.6-9"/>
    <path class="stone" d="M14 2h12l6 7-12 13L8 9z" fill="rgb({red} {green} {blue})"/>
    <path class="facets" d="M8 9h24M14 2l2 7 4 13 4-13 2-7M16 9l4-7 4 7"/>
  </svg>
}

// A row of the table, whose columns are named after these fields.
data Line {
  lot: Text,
  grade: Text,
  gold: Int,
  grains: Int,
  time: Text,
  ring: Keepsake?,
  is_helped: Bool,
}

Line is fields.Fields

fn line_for(row: Row) -> Line {
  weighing = row.entry.weighing
  Line {
    lot: row.lot,
    grade: weighing.grade().words,
    gold: weighing.gold,
    grains: weighing.grains,
    time: weighing.time_text(),
    ring: weighing.ring,
    is_helped: weighing.is_helped,
  }
}

view EntryTable(rows: List<Row>, best: Text?) {
  live lines = rows.map(line_for)
  live columns = [
    data_table.column("grade", "Grade", sortable: false),
    data_table.column("gold", "Gold", sortable: false, numeric: true),
    data_table.column("grains", "Grains", sortable: false, numeric: true),
    data_table.column("time", "Time", sortable: false, numeric: true),
    data_table.column("ring", "Ring", sortable: false),
  ]
  live table = data_table.table(@lines, line => line.lot, @columns, is_paged: false)

  <h3>"Entries, newest first"</h3>
  <data_table.Table table={@table} label="Entries" cards={false} class="entries">
    view cell(line, field) {
      match field {
        "grade" => {
          {line.grade}
          if line.is_helped { " " <span class="badge">"Helped"</span> }
          if line.lot == best { " " <span class="badge primary">"Best"</span> }
        }
        "grains" => "{line.grains.with_commas()}"
        "ring" => if line.ring is some(ring) { <RingPicture ring={ring}/> }
        else => "{@table.cell_text(line, field)}"
      }
    }
  </data_table.Table>
}
