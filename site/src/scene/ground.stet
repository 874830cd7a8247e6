// The plain from above: land and water, and the shore between them.
import graphics { RenderPass }
import shading { Rgb, Vec2, clamp, smoothstep }
import ./land
import ./layers { Layers }
import ./patterns { mottle }
import ./sky { Sky }
import ./water

pub fn draw(edit pass: RenderPass, layers: Layers, sky: Sky) {
  pass.fill(pixel => color(pixel.position_2d(), layers, sky))
}

fn color(at: Vec2, layers: Layers, sky: Sky) -> Rgb {
  spot = layers.spot(at)

  // A bank is bright if the ground falls away toward the light.
  fall = layers.depth(at + sky.toward_light.xy() * 0.6) - spot.depth
  dry = land.color(at, spot, sky) * sky.light(at) * (1 + clamp(fall * 2, -0.35, 0.25))

  ragged_depth = spot.depth + (mottle(at * 1.1) - 0.5) * 0.07
  wetness = smoothstep(-0.25, 0.25, ragged_depth / sky.pixel)
  if wetness <= 0 { return dry }

  bank_shadow = smoothstep(0.05, -0.1, spot.depth + fall) * 0.3
  dry.mix(water.color(at, spot, sky) * (1 - bank_shadow), wetness)
}
