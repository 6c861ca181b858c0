// The words and numbers that lie over the scene.
import ./layout { Layout, cutaway_size }
import ./report { Report }

pub view Ledger(report: Report) {
  <dl class="ledger">
    <Count label="Gold in the pan" count={report.gold_in_pan} class="gold"/>
    <Count label="Gold in the heap" count={report.gold_in_heap}/>
    <Count label="Grains in the pan" count={report.in_pan}/>
    <Count label="Grains in the heap" count={report.in_heap}/>
  </dl>
  <p class="ring" class.found={report.ring is not none} aria-live="polite">
    if report.ring is some(ring) {
      "Found: {ring.stone} ring, engraved " <q>{ring.inscription}</q>
    } else {
      "The ring is still lost."
    }
  </p>
}

view Count(label: Str, count: Int, ...div) {
  <div ...><dt>{label}</dt><dd>{count.with_commas()}</dd></div>
}

pub view CutawayCaption(layout: Layout) {
  left = layout.window_point(layout.cutaway).x * 100
  top = layout.window_point(layout.cutaway - cutaway_size / 2).y * 100

  <p class="caption" style.left="{left}%" style.top="{top}%">"From the side"</p>
}

pub view KeyHelp() {
  <p class="keys">"Hold " <kbd>"S"</kbd> " to swirl, arrows to tilt."</p>
}
