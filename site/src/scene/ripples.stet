// Rings that spread and fade: behind a swimmer, round a sleeper, and where the brush has been.
import gpu
import graphics { RenderPass }
import shading { Vec2, floor, smoothstep, srgb }
import ./figures { Figure }
import ./layers { Layers }
import ./rings { Ring }
import ./sky { Sky }
import ./water

const chaff = srgb(0xffe98a)
const silt = srgb(0xb07c48)

pub table Cause | seconds: F32 | reach: F32 | strength: F32 | is_dab: Bool {
  swimming      | 1.1          | 2.6        | 0.3           | false
  breathing     | 3            | 4          | 0.22          | false
  sowing        | 0.7          | 6          | 0.6           | true
  silting       | 0.7          | 6          | 1             | true
}

// `age` runs from 0 to 1.
data Ripple { cause: Cause, at: Vec2, age: F32 = 0 }

pub type Ripples { all: List<Ripple> = [] }

pub fn Ripples.new() -> Ripples { Ripples {} }

pub fn Ripples.dab(edit self, cause: Cause, at: Vec2) {
  is_fresh = @all.all(other => other.cause != cause or (other.at - at).length() > 4)
  if is_fresh { @all.push(Ripple { cause, at }) }
}

pub fn Ripples.without_dabs(self) -> Ripples {
  Ripples { all: @all.filter(ripple => not ripple.cause.is_dab) }
}

pub fn Ripples.spread(edit self, seconds: F32) {
  for edit ripple in @all { ripple.age += seconds / ripple.cause.seconds }
  @all.retain(ripple => ripple.age < 1)
}

// Each hippo in the water stirs it to a beat of its own. The frame runs between these two times.
pub fn Ripples.stir(edit self, figures: [Figure], from: F32, to: F32) {
  for figure in figures {
    (cause, beat): (Cause, F32) = if figure.pace > 0.03 {
      (:swimming, 0.14)
    } else {
      (:breathing, 2.6)
    }

    is_on_beat = floor(from / beat + figure.luck) != floor(to / beat + figure.luck)
    if is_on_beat and figure.sunk > 0.1 { @all.push(Ripple { cause, at: figure.at() }) }
  }
}

pub fn Ripples.draw(self, edit pass: RenderPass, layers: Layers, sky: Sky) {
  pass.draw_quads(
    gpu.Buffer.of(@all.map(ripple => (ripple.ring(sky), ripple.cause.is_dab))),
    :alpha,
    ((ring, _)) => ring.quad(sky),
    (pixel, (ring, crosses_land)) => {
      at = pixel.position_2d()
      if crosses_land or layers.depth(at) > 0.02 { ring.color_at(at, sky) } else { none }
    },
  )
}

fn Ripple.ring(self, sky: Sky) -> Ring {
  color = match @cause {
    :sowing => chaff
    :silting => silt
    :swimming | :breathing => water.light(@at, sky)
  }

  fade = smoothstep(0, 0.1, @age) * (1 - @age).powi(2)
  radius = @cause.reach * (0.3 + 0.7 * @age)
  Ring { at: @at, color: color.with_alpha(@cause.strength * fade), radius, width: 0.04, blur: 0.12 }
}
