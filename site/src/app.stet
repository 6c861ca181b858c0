// The page: it passes input to the world, steps it 60 times a second, and draws it on each frame.
import browser
import gpu
import graphics
import ./input
import ./scene/painter { Painter }
import ./world { World, step_seconds }

var screen: HTMLCanvasElement? = none
var has_gpu: Bool? = none

// A browser may take its GPU away, as after a long sleep, and then have none for a while.
task find_gpu {
  loop {
    @has_gpu = await gpu.start()
    if @has_gpu == true {
      await gpu.lost()
      @has_gpu = none
    }

    await sleep(2s)
  }
}

fn aspect_of(canvas: HTMLCanvasElement) -> F32 {
  F32(max(canvas.client_width, 1)) / F32(max(canvas.client_height, 1))
}

task play {
  run while @screen is some(canvas)

  var world = World(Random.below(1_000_000), aspect_of(canvas)), painter: Painter? = none
  var last_frame = await Window.next_frame(), unspent = step_seconds / 4
  loop {
    now = await Window.next_frame()

    // A hidden tab gets no frames, so the gap is limited.
    elapsed = F32(min(now - replace(edit last_frame, now), 100.0) / 1000.0)
    if @has_gpu != true {
      painter = none
      continue
    }

    graphics.resize_to_display(canvas)
    world.resize(aspect_of(canvas))

    unspent += elapsed
    while unspent >= step_seconds {
      world.step(input.hands_in(world.layout))
      unspent -= step_seconds
    }

    if painter is none { painter = Painter(world) }
    if edit painter is some(ready) { ready.draw(world, canvas, elapsed) }
  }
}

view Page() {
  <main on.keydown={input.press_key(event)} on.keyup={input.release_key(event)}>
    <canvas
      role="img"
      aria-label="A pan of gravel over a shallow river, with a discard heap on a sandbar."
      on.mount={@screen = element}
      on.pointerdown={input.press(event)}
      on.pointermove={input.drag(event)}
      on.pointerup={input.release()}
      on.pointercancel={input.release()}
    ></canvas>
    if @has_gpu == false { <p role="alert">"This page needs WebGPU."</p> }
  </main>
}
