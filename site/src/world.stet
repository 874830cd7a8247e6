// The wetland as the viewer meets it: moving in real time, and drawn on a canvas.
import browser
import graphics { Frame }
import shading { Vec2, black }
import extra/gestures { Motion }
import ./camera { Camera }
import ./rules/wetland { Wetland }
import ./scene/bends
import ./scene/figures { Figure }
import ./scene/ground
import ./scene/hippos
import ./scene/layers { Layers, plain_size }
import ./scene/plants { Plants }
import ./scene/sky { Sky }

const ticks_per_second = 60

// What the viewer can do. Points are in the window's pixels.
pub type Order = look(Motion) | sow(from: Vec2, to: Vec2)

// `unspent` is the part of a tick that's left over from the last frame.
pub type World {
  pub readonly wetland: Wetland,
  camera: Camera = Camera(),
  figures: List<Figure> = [],
  seconds: F32 = 0,
  unspent: F32 = 0,
}

pub fn World.new(seed: u32) -> World { World { wetland: Wetland(seed) } }

pub fn World.resize(edit self, window: Vec2) { @camera.resize(window) }

pub fn World.obey(edit self, order: Order) {
  match order {
    :look(motion) => @camera.follow(motion)
    :sow(from, to) => @sow(@camera.point_under(from), @camera.point_under(to))
  }
}

// Sows all along a stroke, so that a quick one leaves no gaps.
fn World.sow(edit self, from: Vec2, to: Vec2) {
  handfuls = ((to - from).length() / 2).to_int_clamped(1, 100)
  for k in 0..=handfuls {
    @wetland.sow(bends.cell_at(from.mix(to, F32(k) / F32(handfuls))))
  }
}

pub fn World.advance(edit self, seconds: F32) {
  @seconds += seconds
  @unspent += seconds * ticks_per_second
  while @unspent >= 1 {
    @wetland.tick()
    @unspent -= 1
  }

  figures.follow(edit @figures, @wetland, seconds * ticks_per_second)
}

pub fn World.draw(self, canvas: HTMLCanvasElement) {
  var frame = Frame(canvas)
  shown = @camera.rectangle()
  sky = Sky(@wetland.now, @seconds, shown.size.y / F32(frame.height))
  layers = Layers(edit frame, @wetland)
  growth = Plants(layers)
  frame.render_to_screen(black, (edit pass) => {
    pass.camera = shown
    ground.draw(edit pass, layers, sky)
    plants.draw(edit pass, growth, sky)
    hippos.draw(edit pass, @figures, sky)
  })
}
