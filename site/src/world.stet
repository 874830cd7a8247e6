// The wetland as the viewer meets it: moving in real time, and drawn on a canvas.
import browser
import graphics { Frame }
import shading { Camera2d, black, vec2 }
import ./rules/wetland { Wetland }
import ./scene/figures { Figure }
import ./scene/ground
import ./scene/hippos
import ./scene/layers { Layers, plain_size }
import ./scene/sky { Sky }

const ticks_per_second = 60

// `unspent` is the part of a tick that's left over from the last frame.
pub type World { wetland: Wetland, figures: List<Figure> = [], seconds: F32 = 0, unspent: F32 = 0 }

pub fn World.new(seed: u32) -> World { World { wetland: Wetland(seed) } }

pub fn World.advance(edit self, seconds: F32) {
  @seconds += seconds
  @unspent += seconds * ticks_per_second
  while @unspent >= 1 {
    @wetland.tick()
    @unspent -= 1
  }

  figures.follow(edit @figures, @wetland, seconds * ticks_per_second)
}

pub fn World.draw(self, canvas: HTMLCanvasElement) {
  var frame = Frame(canvas)
  pixels = vec2(F32(frame.width), F32(frame.height))
  pixel = min(plain_size.x / pixels.x, plain_size.y / pixels.y)
  sky = Sky(@wetland.now, @seconds, pixel)
  layers = Layers(edit frame, @wetland)
  frame.render_to_screen(black, (edit pass) => {
    pass.camera = Camera2d { top_left: (plain_size - pixels * pixel) / 2, size: pixels * pixel }
    ground.draw(edit pass, layers, sky)
    hippos.draw(edit pass, @figures, sky)
  })
}
