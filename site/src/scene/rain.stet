// Showers, seen from above: slanting streaks in the air, and rings on the water.
import graphics { RenderPass }
import shading { Vec2, fract, noise, smoothstep, vec2 }
import ./patterns { askew, speck_near }
import ./sky { Sky }
import ./water

pub fn draw(edit pass: RenderPass, sky: Sky) {
  if sky.rain == 0 { return }
  pass.fill_with_alpha(:alpha, pixel => {
    at = pixel.position_2d()
    water.light(at, sky).with_alpha(streak(at, sky) * 0.3 + sky.rain * 0.02)
  })
}

fn streak(at: Vec2, sky: Sky) -> F32 {
  spacing = vec2(1.3, 9)
  slanted = at.rotate(vec2(0.94, 0.34)) / spacing
  stagger = noise(vec2(slanted.x.floor() * 7, 0)) * 9
  drop = speck_near(slanted + vec2(0, stagger - fract(sky.seconds / 50) * 200), 0.2)
  offset = (drop.offset * spacing).abs()
  if drop.luck > sky.rain { return 0 }
  sky.coverage(offset.x - 0.035) * smoothstep(1.3, 0, offset.y)
}

// How much the rings of raindrops brighten the water.
pub fn splashes(at: Vec2, sky: Sky) -> F32 {
  drop = speck_near(askew(at) * 0.6, 0.35)
  age = fract(sky.seconds * 1.1 + drop.luck * 9)
  smoothstep(0.06, 0, (drop.offset.length() - age * 0.3).abs()) * (1 - age) * sky.rain
}
