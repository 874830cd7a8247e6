// The colors of grass, paths and banks.
import shading { Rgb, Vec2, mix, noise, rgb, saturate, smoothstep, srgb, vec2, white }
import ./layers { Spot }
import ./patterns { askew, mottle }
import ./sky { Sky }

const lawn = srgb(0x9bbd5c)
const meadow = srgb(0x6ca548)
const tussock = srgb(0x43874a)
const sweet_grass = srgb(0xb4d83c)
const hay = srgb(0xc9b45c)
const dust = srgb(0xcdb47e)
const mud = srgb(0x87714c)

// Moonlight would turn the paths purple without this.
const warmth = rgb(1.6, 1.15, 0.6)

pub fn color(at: Vec2, spot: Spot, sky: Sky) -> Rgb {
  grain = mottle(at * 1.9)
  bareness = smoothstep(0.15, 0.85, spot.wear * (0.6 + grain * 0.8))
  earth = dust.mix(mud, smoothstep(-0.2, 0, spot.depth)) * (0.85 + grain * 0.3)
    * white.mix(warmth, sky.night)
  grass_color(at, spot, sky, grain).mix(earth, bareness)
}

fn grass_color(at: Vec2, spot: Spot, sky: Sky, grain: F32) -> Rgb {
  patches = mottle(at * 0.07)
  tallness = smoothstep(0.1, 0.9, spot.grass + (grain - 0.5) * 0.3)
  tall = meadow.mix(tussock, saturate(spot.roughness * 1.1 + patches * 0.9 - 0.35))

  // The ground near water stays green through the dry season.
  parched = (sky.dryness * 0.55 + 0.16 * (1 - patches)) * smoothstep(-0.2, -0.55, spot.depth)
  green = lawn.mix(tall, tallness).mix(hay * (1.1 - spot.roughness * 0.7), parched)
  green.mix(sweet_grass, saturate(spot.sweetness * 2) * 0.8)
    * mix(0.92 + grain * 0.16, sheen(at, sky, grain), tallness)
}

// Tall grass has tufts that catch the light, and gusts that run across it.
fn sheen(at: Vec2, sky: Sky, grain: F32) -> F32 {
  gust = smoothstep(0.45, 0.9, noise(askew(at) * vec2(0.2, 0.07) - vec2(sky.seconds * 0.4, 0)))
  relief = grain - mottle((at + sky.toward_light.xy() * 0.25) * 1.9)
  combed = askew(at) + vec2(0, grain * 0.35 + gust * 0.1)
  blades = (noise(combed * vec2(3, 13)) - 0.5) * smoothstep(0.1, 0.03, sky.pixel)
  0.88 + grain * 0.16 + relief * 0.45 + blades * 0.4 + gust * 0.2
}
