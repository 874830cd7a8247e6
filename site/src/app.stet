// The page: it moves the world on, and draws it on each frame.
import browser
import gpu
import graphics
import ./world { World }

// A hidden tab gets no frames, so the time between two is limited to this many seconds.
const longest_frame = 0.1

var screen: HTMLCanvasElement? = none
var has_gpu: Bool? = none

// A browser may take its GPU away, as after a long sleep, and then have none for a while.
task find_gpu {
  loop {
    @has_gpu = await gpu.start()
    if @has_gpu == true {
      await gpu.lost()
      @has_gpu = none
    }

    await sleep(2s)
  }
}

// The world keeps nothing on the GPU between frames, so its channels survive the loss of one.
task play {
  var world = World(1)
  var last_frame = await Window.next_frame()
  loop {
    now = await Window.next_frame()
    seconds = min((now - last_frame) / 1000.0, longest_frame)
    last_frame = now
    if @has_gpu == true and @screen is some(canvas) {
      graphics.resize_to_display(canvas)
      world.advance(F32(seconds))
      world.draw(canvas)
    }
  }
}

view Page() {
  <main>
    <canvas
      role="img"
      aria-label="A green floodplain from above, where hippos wear blue channels between their pools and their pasture."
      on.mount={@screen = element}
    ></canvas>
    if @has_gpu == false { <p role="alert">"This page needs a browser with WebGPU."</p> }
  </main>
}
