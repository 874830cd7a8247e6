// The colors of pools and channels.
import shading { Rgb, Vec2, noise, rgb, sin, smoothstep, srgb, vec2 }
import ./layers { Spot }
import ./patterns { askew }
import ./rain
import ./sky { Sky }

const shallows = srgb(0x7fd3c8)
const lane = srgb(0x2f9fd0)
const pool = srgb(0x17609f)
const foam = srgb(0xe4f6ee)

// The darkest blue begins about where a grown hippo is covered.
pub fn tint(depth: F32) -> Rgb {
  shallows.mix(lane, smoothstep(-0.05, 0.4, depth)).mix(pool, smoothstep(0.7, 1.7, depth))
}

// Water mirrors the sky, so it stays brighter than the land at night.
pub fn light(at: Vec2, sky: Sky) -> Rgb {
  sky.light(at).mix(rgb(0.5, 0.56, 0.64), sky.night * 0.85)
}

pub fn color(at: Vec2, spot: Spot, sky: Sky) -> Rgb {
  swell = noise(at * vec2(0.5, 0.9) + vec2(0.3, 0.2) * sky.seconds)
  ripple = noise(askew(at) * vec2(1.2, 4.2) + swell * 2 - vec2(0.2, 0.7) * sky.seconds)
  lapping = 0.035 + 0.02 * sin(sky.seconds * 1.3 + swell * 6)
  surface = tint(spot.depth).mix(foam, smoothstep(lapping, 0, spot.depth) * 0.4)
  breeze = smoothstep(0.4, 0.8, noise(at * 0.08 - vec2(0.1, 0.03) * sky.seconds))
  glint = smoothstep(0.55, 0.8, ripple * swell) * (0.06 + breeze * (0.35 + sky.night))
  surface * (0.92 + ripple * 0.16) * light(at, sky)
    + sky.direct.mix(rgb(0.3, 0.4, 0.45), sky.night) * (glint + rain.splashes(at, sky) + 0.02)
}
