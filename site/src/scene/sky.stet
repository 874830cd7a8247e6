// The light and the weather. Everything is colored by the same sky, which makes it one place.
import math { pi, tau }
import shading {
  Rgb, Rgba, Vec2, Vec3, cos, mix, noise, rgb, saturate, sin, smoothstep, vec2, vec3,
}
import ../rules/calendar { Calendar, daylight_ticks, days_per_year, night_ticks, ticks_per_day }

const sunlight = rgb(0.74, 0.68, 0.52)
const sunset = rgb(0.95, 0.46, 0.18)
const moonlight = rgb(0.12, 0.2, 0.42)
const day_shade = rgb(0.36, 0.44, 0.55)
const dusk_shade = rgb(0.33, 0.29, 0.45)
const night_shade = rgb(0.06, 0.15, 0.75)

const driest_day = 10.1

// `direct` comes from the sun or the moon, which is `toward_light`, and `ambient` reaches the
// shadows too. `night`, `dryness` and `rain` run from 0 to 1. `seconds` is for ripples and wind,
// and `pixel` is the width of a pixel in cells.
pub data Sky {
  direct: Rgb,
  ambient: Rgb,
  toward_light: Vec3,
  night: F32,
  dryness: F32,
  rain: F32,
  seconds: F32,
  pixel: F32,
}

// As `time_lapse` goes from 0 to 1, the sun comes to rest high in the sky.
pub fn Sky.new(now: Calendar, time_lapse: F32, seconds: F32, pixel: F32) -> Sky {
  angle = sun_angle(now.tick)
  (height, east) = (mix(sin(angle), 0.9, time_lapse), mix(cos(angle), -0.45, time_lapse))
  (day, night) = (smoothstep(0.05, 0.6, height), smoothstep(0, -0.4, height))
  rain = rainfall(now) * (1 - time_lapse * 0.6)
  Sky {
    direct: sunset.mix(sunlight, day).mix(moonlight, night) * (1 - rain * 0.35),
    ambient: dusk_shade.mix(day_shade, day).mix(night_shade, night),
    toward_light: vec3(east, -0.5, 0.6 + height.abs() * 0.5).normalize_or_zero(),
    night,
    dryness: smoothstep(0.5, 1, cos((day_of_year(now) - driest_day) / days_per_year * tau)),
    rain,
    seconds,
    pixel,
  }
}

// The sun rises at 0 and sets at pi.
fn sun_angle(tick: Size) -> F32 {
  by_day = F32(min(tick, daylight_ticks)) / daylight_ticks
  by_night = F32(max(tick - daylight_ticks, 0)) / night_ticks
  (by_day + by_night) * pi
}

fn day_of_year(now: Calendar) -> F32 {
  F32(now.day % days_per_year) + F32(now.tick) / ticks_per_day
}

// The rains bring two showers, one by day and one by night.
fn rainfall(now: Calendar) -> F32 {
  day = day_of_year(now)
  smoothstep(0.25, 0.12, min((day - 1.3).abs(), (day - 2.65).abs()))
}

// The light on level ground.
pub fn Sky.light(self, at: Vec2) -> Rgb { @ambient + @direct * @clearness(at) }

// The light on a surface that faces along `normal`, where z is up.
pub fn Sky.light_on(self, at: Vec2, normal: Vec3) -> Rgb {
  facing = saturate(normal.normalize_or_zero().dot(@toward_light)) / (0.3 + 0.7 * @toward_light.z)
  @ambient + @direct * facing * @clearness(at)
}

// The shadows of clouds drift over the plain.
fn Sky.clearness(self, at: Vec2) -> F32 {
  drifted = at * 0.022 - vec2(0.016, 0.006) * @seconds
  mix(1, 0.5, smoothstep(0.55, 0.75, noise(drifted) * 0.75 + noise(drifted * 3.1) * 0.25))
}

// Where the shadow of something at this height falls, from the point below it.
pub fn Sky.shadow_offset(self, height: F32) -> Vec2 {
  @toward_light.xy() * (-height / @toward_light.z)
}

// Something that covers part of a pixel, with the shadow that it casts on the rest.
pub fn over_shadow(color: Rgb, cover: F32, shadow: F32) -> Rgba {
  alpha = cover + shadow * (1 - cover)
  (color * (cover / max(alpha, 0.001))).with_alpha(alpha)
}

// How much of a pixel is inside a shape, given its distance outside the shape's edge in cells.
pub fn Sky.coverage(self, distance: F32) -> F32 {
  smoothstep(@pixel * 0.7, @pixel * -0.7, distance)
}
