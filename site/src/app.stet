// The page: it passes input to the game, and shows the world on each frame.
import browser
import graphics
import page
import shading { Vec2, vec2 }
import widgets/dialog
import ./clicks
import ./entries
import ./game { Game }
import ./gpu_status
import ./gravel { Gravel }
import ./input
import ./keepsake { Keepsake }
import ./layout { Area, Layout }
import ./logbook_view { OpenLogbook }
import ./overlay
import ./panel { Controls, CutawayCaption, Fingertip, Ledger }
import ./questions { Questions }
import ./report { Report }
import ./scene/painter { Painter }
import ./sediment { Sediment }
import ./world { World }
import ./zoom

// Only the game lays down gravel: at the start, and when new gravel is asked for.
claim never uses Gravel.new except [Game.new, Game.advance]

// Grains are washed and scooped only by the methods whose claims say where they may go.
claim never uses Gravel.carry except [Sediment.step]
claim never uses Gravel.discard except [Sediment.step]
claim never uses Sediment.scoop_grain except [World.new, World.step]
claim never uses Gravel.scoop except [Sediment.scoop_grain]

// The game is told to throw a pan back, or to give up a ring, only after a yes to that question.
claim before input.ask_for(act) {
  match act {
    :throw_back(_) => dialog.confirm(title: "Throw this pan back?") returned true
    :weigh_anyway => dialog.confirm(title: "Weigh in without the ring?") returned true
    else => true
  }
}

// Only `advance` writes in the logbook.
claim never uses entries.write except [advance]

var screen: HTMLCanvasElement? = none
var layout = Layout(1)

// This is none until the game has first been drawn.
var latest: Report? = none

// Where in the window the prospector is pressing.
var fingertip: Vec2? = none

// The game waits while there's no GPU, and carries on when it's back.
task play {
  run while @screen is some(canvas)

  // So losing the GPU loses no grain.
  claim Game.new.calls.size <= 1

  var game = Game(Random.below(1_000_000), layout_of(canvas))
  var last_frame = await Window.next_frame(), easel = Easel {}
  spec var seed = game.world.seed
  spec var history = game.world.sediment.gravel.history
  loop {
    // Whatever a frame calls, it moves grains only by the four moves.
    invariant game.world.seed != seed or game.world.sediment.gravel.history.continues(history)

    spec seed = game.world.seed
    spec history = game.world.sediment.gravel.history
    elapsed = await seconds_to_next_frame(edit last_frame)
    if gpu_status.status != :ready {
      stand_still(edit game)
      continue
    }

    @layout = layout_of(canvas)
    is_still = overlay.is_open
    if is_still { stand_still(edit game) } else { advance(edit game, elapsed) }
    easel.draw(game.world, canvas, if is_still { 0 } else { elapsed })
    update_panels(game)
  }
}

// A hidden tab gets no frames, so the gap is limited.
fn seconds_to_next_frame(edit last_frame: F64) -> F32 {
  now = await Window.next_frame()
  F32(min(now - replace(edit last_frame, now), 100.0) / 1000.0)
}

// style.css sets room aside for the panels, and the scene has what's left.
fn layout_of(canvas: HTMLCanvasElement) -> Layout {
  size = vec2(F32(canvas.client_width), F32(canvas.client_height)).max(vec2(1, 1))
  box = page.rect(".clearing") else panic("the page always has a clearing")
  clearing = Area {
    top_left: vec2(F32(box.x), F32(box.y)) / size,
    size: vec2(F32(box.width), F32(box.height)).max(vec2(1, 1)) / size,
  }

  Layout(size.x / size.y, clearing)
}

fn advance(edit game: Game, seconds: F32) {
  // An entry is written only for a weighing that the game has just made.
  claim before entries.write(_, written) {
    last Game.advance returned outcome and outcome == :weighed(written)
  }

  // It takes the place of one that has a ring only if it has one too, or the player has said yes.
  claim before entries.write(lot, written) {
    written.ring is not none
      or last entries.has_ring(lot) returned false
      or (last input.collect returned given and given.requests.has(:weigh_anyway))
  }

  match input.pass_to(edit game, @layout, entries.has_ring(game.world.seed), seconds) {
    :played => {}
    :must_ask(question) => overlay.open_question(question)
    :weighed(weighing) => {
      entries.write(game.world.seed, weighing)
      overlay.open_logbook(just_weighed: weighing)
    }
  }
}

// No time passes, but no press is left waiting for a later one to overtake.
fn stand_still(edit game: Game) {
  if input.has_requests { advance(edit game, 0) } else { game.resize(@layout) }
}

// A painter is lost with its GPU, so this makes one for each GPU that comes.
type Easel { painter: Painter? = none, losses_seen: Int = 0 }

fn Easel.draw(edit self, world: World, canvas: HTMLCanvasElement, seconds: F32) {
  if @losses_seen != gpu_status.losses { (@painter, @losses_seen) = (none, gpu_status.losses) }
  graphics.resize_to_display(canvas)
  if @painter is none { @painter = Painter(world) }
  if edit @painter is some(painter) { painter.draw(world, canvas, seconds) }
}

fn update_panels(game: Game) {
  @latest = Report(game.world, game.lot, input.is_watching)
  pointer = game.world.layout.window_point(game.prospector.pointer)
  @fingertip = if input.is_watching { pointer } else { none }
}

fn pan_for(ring: Keepsake) {
  overlay.close()
  input.ask_for(:new_gravel(ring))
}

view Page() {
  live buttons = gpu_status.buttons_for(gpu_status.status, @latest is not none)

  <main
    class="dark"
    on.keydown={input.press_key(event)}
    on.keyup={input.release_key(event)}
    on.pointerdown={clicks.time_press(event)}
  >
    <canvas
      class.zoomed={zoom.is_zoomed}
      role="img"
      aria-label="A pan of gravel over a shallow river, with a discard heap on a sandbar."
      on.mount={@screen = element}
      on.pointerdown={input.press(event)}
      on.pointermove={input.drag(event)}
      on.pointerup={input.release(event)}
      on.pointercancel={input.release(event)}
    ></canvas>
    <div class="clearing"></div>
    <section class="summary">
      <h1>"Panning for the Ring"</h1>
      if @latest is some(report) { <Ledger report={report}/> }
    </section>
    if gpu_status.status == :missing {
      <p class="advice" role="alert">"This page needs WebGPU."</p>
    } else if @latest is some(report) {
      <p class="advice" role="status">{report.advice.words}</p>
      <CutawayCaption layout={@layout}/>
      if @fingertip is some(at) { <Fingertip at={at}/> }
    }
    <Controls report={@latest} buttons={@buttons}/>
    if overlay.shown is some(:logbook(just_weighed)) {
      <OpenLogbook
        just_weighed={just_weighed}
        buttons={@buttons}
        on.pan_for={pan_for(value)}
        on.close={overlay.close()}
      />
    }
    <Questions/>
  </main>
}
