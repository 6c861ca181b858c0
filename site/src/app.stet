// The page: it passes input to the world, steps it 60 times a second, and draws it on each frame.
import browser
import gpu
import graphics
import icons { Icon }
import ./input
import ./layout { Layout }
import ./panel { CutawayCaption, KeyHelp, Ledger }
import ./report { Report }
import ./scene/painter { Painter }
import ./world { World, step_seconds }

type Request = scoop | new_gravel

var screen: HTMLCanvasElement? = none
var has_gpu: Bool? = none
var aspect: F32 = 1.0
var latest: Report? = none

// The world belongs to the task that plays it, so the buttons leave their requests here.
var requests: List<Request> = []

// A browser may take its GPU away, as after a long sleep, and then have none for a while.
task find_gpu {
  loop {
    @has_gpu = await gpu.start()
    if @has_gpu == true {
      await gpu.lost()
      @has_gpu = none
    }

    await sleep(2s)
  }
}

fn aspect_of(canvas: HTMLCanvasElement) -> F32 {
  F32(max(canvas.client_width, 1)) / F32(max(canvas.client_height, 1))
}

fn new_world(canvas: HTMLCanvasElement) -> World {
  World(Random.below(1_000_000), aspect_of(canvas))
}

task play {
  run while @screen is some(canvas)

  var world = new_world(canvas), painter: Painter? = none
  var last_frame = await Window.next_frame(), unspent = step_seconds / 4
  loop {
    now = await Window.next_frame()

    // A hidden tab gets no frames, so the gap is limited.
    elapsed = F32(min(now - replace(edit last_frame, now), 100.0) / 1000.0)
    if @has_gpu != true {
      painter = none
      continue
    }

    for request in replace(edit @requests, []) {
      match request {
        :scoop => world.scoop()
        :new_gravel => (world, painter) = (new_world(canvas), none)
      }
    }

    graphics.resize_to_display(canvas)
    @aspect = aspect_of(canvas)
    world.resize(@aspect)

    unspent += elapsed
    while unspent >= step_seconds {
      world.step(input.hands_in(world.layout))
      unspent -= step_seconds
    }

    if painter is none { painter = Painter(world) }
    if edit painter is some(ready) { ready.draw(world, canvas, elapsed) }
    @latest = Report(world)
  }
}

view Page() {
  <main class="dark" on.keydown={input.press_key(event)} on.keyup={input.release_key(event)}>
    <canvas
      role="img"
      aria-label="A pan of gravel over a shallow river, with a discard heap on a sandbar."
      on.mount={@screen = element}
      on.pointerdown={input.press(event)}
      on.pointermove={input.drag(event)}
      on.pointerup={input.release()}
      on.pointercancel={input.release()}
    ></canvas>
    <section class="summary">
      <h1>"Panning for the Ring"</h1>
      if @latest is some(report) { <Ledger report={report}/> }
    </section>
    if @has_gpu == false {
      <p class="advice" role="alert">"This page needs WebGPU."</p>
    } else if @latest is some(report) {
      <p class="advice" role="status">{report.advice.words}</p>
      <CutawayCaption layout={Layout(@aspect)}/>
      <Controls can_scoop={report.in_heap > 0}/>
    }
  </main>
}

view Controls(can_scoop: Bool) {
  <div class="controls">
    <button class="primary" disabled={not can_scoop} on.click={@requests.push(:scoop)}>
      <Icon name={icons.shovel}/>"Scoop the heap"
    </button>
    <button on.click={@requests.push(:new_gravel)}><Icon name={icons.waves}/>"New gravel"</button>
    <KeyHelp/>
  </div>
}
