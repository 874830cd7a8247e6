// Skeins of egrets cross the plain by day. They have no state, since the time says where each is.
import gpu
import graphics { RenderPass }
import shading { Quad, Rgba, Vec2, direction, modulo, sin, smoothstep, vec2 }
import ./layers { plain_size }
import ./sky { Sky, over_shadow }

const skeins = 3
const birds_per_skein = 7
const flight_length = 240
const altitude = 2.5

// `flap` goes from -1 to 1 with each beat of the wings.
pub data Egret { at: Vec2, angle: F32, flap: F32 }

pub fn flock(seconds: F32) -> List<Egret> {
  List.filled_by(skeins * birds_per_skein, k => {
    (skein, rank) = (F32(k / birds_per_skein), F32(k % birds_per_skein - 3))
    angle = skein * 2.2 - 0.45
    flown = modulo(seconds * 4.5 + skein * 70 + 75, flight_length) - flight_length / 2
    in_formation = vec2(rank.abs() * -1.9, rank * 1.7 + sin(seconds * 0.7 + F32(k)) * 0.25)
    Egret {
      at: plain_size / 2 + (vec2(flown, 16) + in_formation).rotate(direction(angle)),
      angle,
      flap: sin(seconds * 6 - rank.abs()),
    }
  })
}

pub fn draw(edit pass: RenderPass, sky: Sky) {
  pass.draw_quads(
    gpu.Buffer.of(flock(sky.seconds)),
    :alpha,
    egret => Quad.square(egret.at + sky.shadow_offset(altitude) / 2, 3.6),
    (pixel, egret) => egret.color(pixel.position_2d(), sky),
  )
}

fn Egret.color(self, at: Vec2, sky: Sky) -> Rgba {
  shadow = smoothstep(0.15, -0.1, @outside(at - sky.shadow_offset(altitude))) * 0.3
  daylight = 1 - sky.night
  over_shadow(sky.ambient + sky.direct, sky.coverage(@outside(at)) * daylight, shadow * daylight)
}

// How far a point is beyond the bird's outline.
fn Egret.outside(self, at: Vec2) -> F32 {
  point = (at - @at).rotate(direction(-@angle))
  along_wing = point.y / (0.95 + @flap * 0.25)
  sweep = along_wing.abs() * 0.35 - along_wing.powi(2) * 0.6
  wings = (vec2((point.x - sweep) / 0.25, along_wing).length() - 1) * 0.25
  body = ((point / vec2(0.75, 0.13)).length() - 1) * 0.2
  min(wings, body)
}
