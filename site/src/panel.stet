// The words, numbers and buttons that lie over the scene.
import icons { Icon }
import shading { Vec2 }
import ./gpu_status { GameButtons }
import ./input
import ./layout { Layout, cutaway_size }
import ./overlay
import ./report { Report }
import ./weighing { target_load }

pub view Ledger(report: Report) {
  <dl class="ledger">
    <Count label="Gold in the pan" count={report.gold_in_pan} class="gold"/>
    <Count label="Gold in the heap" count={report.gold_in_heap}/>
    <Count label="Grains in the pan" count={report.in_pan}/>
    <Count label="Grains in the heap" count={report.in_heap}/>
  </dl>
  <p class="target" class.met={report.can_weigh}>
    "Target for a weigh-in: under {target_load.with_commas()} grains"
  </p>
  <p class="ring" class.found={report.ring is not none} aria-live="polite">
    if report.ring is some(ring) {
      "Found: {ring.stone} ring, engraved " <q>{ring.inscription}</q>
    } else {
      "The ring is still lost."
    }
  </p>
}

view Count(label: Str, count: Int, ...div) {
  <div ...><dt>{label}</dt><dd>{count.with_commas()}</dd></div>
}

pub view CutawayCaption(layout: Layout) {
  left = layout.window_point(layout.cutaway).x * 100
  top = layout.window_point(layout.cutaway - cutaway_size / 2).y * 100

  <p class="caption" style.left="{left}%" style.top="{top}%">"From the side"</p>
}

// This shows the player the gestures to copy.
pub view Fingertip(at: Vec2) {
  <div class="fingertip" style.left="{at.x * 100}%" style.top="{at.y * 100}%"></div>
}

// Even with no game to play, there's the logbook to read.
pub view Controls(report: Report?, buttons: GameButtons) {
  <div class="controls">
    if buttons != :hidden and report is some(now) { <PanButtons report={now} buttons={buttons}/> }
    <button on.click={overlay.open_logbook()}><Icon name={icons.book_open}/>"Logbook"</button>
    if buttons != :hidden {
      <p class="keys">"Hold " <kbd>"S"</kbd> " to swirl, arrows to tilt."</p>
    }
  </div>
}

view PanButtons(report: Report, buttons: GameButtons) {
  is_disabled = buttons != :enabled

  <button
    class="handover"
    class.primary={input.is_watching}
    disabled={is_disabled}
    on.click={input.toggle_watching()}
  >
    if input.is_watching {
      <Icon name={icons.hand}/>"Take the pan"
    } else {
      <Icon name={icons.eye}/>"Just watch"
    }
  </button>
  <button
    class="gravel"
    disabled={is_disabled or report.in_heap == 0}
    on.click={input.ask_for(:scoop)}
  >
    <Icon name={icons.shovel}/>"Scoop the heap"
  </button>
  <button class="gravel" disabled={is_disabled} on.click={input.ask_for(:new_gravel(none))}>
    <Icon name={icons.waves}/>"New gravel"
  </button>
  <button
    class.primary={report.can_weigh}
    disabled={is_disabled or not report.can_weigh}
    on.click={input.ask_for(:weigh_in)}
  >
    <Icon name={icons.scale}/>"Weigh in"
  </button>
}
