// Whether there's a GPU. A browser may take it away, as after a long sleep, and then have none for
// a while.
import gpu

// It's `awaited` at the start and after a loss, until the browser has answered. It's `missing` if
// the latest answer was no.
pub type GpuStatus = awaited | ready | missing

pub var status = GpuStatus.awaited

// A hidden tab has no frames, so this may be the only sign that a GPU has gone and another come.
pub var losses = 0

task find_gpu {
  loop {
    @status = if await gpu.start() { :ready } else { :missing }
    if @status == :ready {
      await gpu.lost()
      @status = :awaited
      @losses += 1
    }

    await sleep(2s)
  }
}

// How the buttons that need the game are shown.
pub type GameButtons = hidden | disabled | enabled

pub table buttons_for(now: GpuStatus, has_been_drawn: Bool) -> GameButtons {
  _        | false => :hidden
  :missing | true  => :hidden
  :awaited | true  => :disabled
  :ready   | true  => :enabled
}
