// Finds the GPU, and draws the world with it.
import browser
import gpu
import graphics
import shading { vec2 }
import ../world { Framing, World }
import ./controls

// A GPU that's `away` has been here before, and one that's `missing` never has.
pub type GpuState = sought | ready | away | missing

pub var gpu_state = GpuState.sought

// The page's canvas, and its size in the page's pixels as of the latest frame.
pub var screen: HTMLCanvasElement? = none
pub var window = vec2(1, 1)

// A browser may take its GPU away, as after a long sleep, and then have none for a while.
task find_gpu {
  loop {
    if await gpu.start() {
      @gpu_state = :ready
      await gpu.lost()
      @gpu_state = :away
    } else if @gpu_state == :sought {
      @gpu_state = :missing
    }

    await sleep(2s)
  }
}

pub fn draw_on(canvas: HTMLCanvasElement) { @screen = canvas }

pub fn fit_to_window(canvas: HTMLCanvasElement) {
  graphics.resize_to_display(canvas)
  @window = vec2(F32(canvas.client_width), F32(canvas.client_height))
}

pub fn draw(world: World, canvas: HTMLCanvasElement, framing: Framing) {
  if controls.shows_map {
    world.draw_map(canvas, controls.past_day, framing)
  } else {
    world.draw(canvas, framing)
  }
}
