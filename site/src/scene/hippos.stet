// A hippo from above, built out of rounded lumps. In its own coordinates, x runs from the tail to
// the nose, y across, and z from its feet at 0 to its back, just under 1.
import gpu
import graphics { RenderPass }
import shading {
  Quad, Rgb, Rgba, Vec2, direction, mix, noise, saturate, sign, sin, smoothstep, sqrt, srgb, vec2,
  vec3,
}
import ./figures { Figure }
import ./sky { Sky }
import ./water

const slate = srgb(0x80738a)
const plum = srgb(0x977a80)
const blush = srgb(0xd99a92)
const gums = srgb(0xf0707f)
const ivory = srgb(0xfff6dc)
const ink = srgb(0x1c141c)

// The cells in one of the largest hippo's own units.
const scale = 0.92

// The top of the hippo at one point. `outside` is the distance beyond its outline, and `slope`
// leads from the middle of a lump to 1 at its rim.
data Surface { outside: F32, z: F32, slope: Vec2, color: Rgb }

pub fn draw(edit pass: RenderPass, figures: [Figure], sky: Sky) {
  herd = gpu.Buffer.of(figures)
  pass.draw_quads(
    herd,
    :alpha,
    figure => Quad.square(figure.at(), 3.2 * figure.size),
    (pixel, figure) => shadow(pixel.position_2d(), figure, sky),
  )
  pass.draw_quads(
    herd,
    :alpha,
    figure => Quad.rectangle(figure.at(), vec2(5.6, 3) * figure.size, figure.angle),
    (pixel, figure) => color(pixel.position_2d(), figure, sky),
  )
}

fn own_point(at: Vec2, figure: Figure) -> Vec2 {
  (at - figure.at()).rotate(direction(-figure.angle)) / (figure.size * scale)
}

fn shadow(at: Vec2, figure: Figure, sky: Sky) -> Rgba {
  point = own_point(at - sky.shadow_offset(0.4 * figure.size), figure)
  darkness = smoothstep(1.15, 0.75, (point / vec2(2.2, 1)).length())
  shading.black.with_alpha(darkness * (0.55 - figure.sunk * 0.3))
}

fn color(at: Vec2, figure: Figure, sky: Sky) -> Rgba {
  point = own_point(at, figure)
  skin = slate.mix(plum, figure.luck) * (0.93 + noise(point * 5 + figure.luck * 40) * 0.14)
  top = body(point, figure, skin, sky).join(head(point, figure, skin, sky))

  slope = top.slope.rotate(direction(figure.angle))
  normal = vec3(slope.x, slope.y, 1.15 - saturate(slope.length_squared())).normalize_or_zero()
  gloss = saturate(normal.dot((sky.toward_light + vec3(0, 0, 1)).normalize_or_zero())).powi(24)

  // Whatever light the sky lacks is made up from above, so that hippos are always easy to watch.
  light = sky.light_on(at, normal)
    + (shading.white - sky.ambient - sky.direct).max(shading.black) * normal.z
  lit = top.color * light * mix(1, 0.5, smoothstep(-0.1, 0, top.outside))
    + sky.direct * gloss * 0.16
  seen_through_water(lit, top.z, at, figure, sky)
    .with_alpha(sky.coverage(top.outside * figure.size))
}

// The water never quite reaches the eyes, the ears and the nostrils.
fn seen_through_water(lit: Rgb, z: F32, at: Vec2, figure: Figure, sky: Sky) -> Rgb {
  below = sqrt(figure.sunk) * 1.03 - z
  is_afloat = smoothstep(0.02, 0.1, figure.sunk)
  murk = smoothstep(0, 0.04, below) * (0.34 + below * 0.4)
  waterline = smoothstep(0.05, 0, below.abs()) * 0.14
  light = water.light(at, sky)
  lit.mix(water.tint(figure.sunk * 1.5) * light, murk * is_afloat) + light * (waterline * is_afloat)
}

fn body(point: Vec2, figure: Figure, skin: Rgb, sky: Sky) -> Surface {
  // The two sides mirror each other, except that their legs swing opposite ways.
  side = vec2(point.x, point.y.abs())
  swing = sin(figure.walked * 3.5) * 0.28 * sign(point.y)
  wag = sin(sky.seconds * 7 + figure.luck * 30) * 0.08
  flank = skin.mix(blush, smoothstep(0.55, 1.05, side.y) * 0.55)
  lump(point - vec2(-0.6, 0), vec2(1.4, 1), 0.25, 0.96, flank)
    .join(lump(point - vec2(0.35, 0), vec2(0.75, 0.8), 0.3, 0.86, flank))
    .join(lump(side - vec2(0.15 + swing, 0.78), vec2(0.3, 0.27), 0, 0.2, skin * 0.7))
    .join(lump(side - vec2(-1.25 - swing, 0.8), vec2(0.32, 0.28), 0, 0.2, skin * 0.7))
    .join(lump(point - vec2(-2.05, wag), vec2(0.27, 0.1), 0.4, 0.5, skin))
}

fn head(body_point: Vec2, figure: Figure, skin: Rgb, sky: Sky) -> Surface {
  phase = sky.seconds + figure.luck * 50
  turn = mix(sin(phase * 0.6) * 0.12, sin(phase * 3.5) * 0.3, figure.grazing)
  point = (body_point - vec2(0.6, 0)).rotate(direction(turn))
  side = vec2(point.x, point.y.abs())
  flick = smoothstep(0.9, 1, sin(phase * 1.3 + sign(point.y))) * sin(phase * 30) * 0.07
  muzzle = skin.mix(blush, smoothstep(0.7, 1.9, point.x) * 0.6)
  lump(point - vec2(0.5, 0), vec2(0.78, 0.6), 0.55, 1.14, skin)
    .join(lump(point - vec2(1.25, 0), vec2(0.52, 0.66), 0.6, 1.14, muzzle))
    .join(lump(side - vec2(0.08 + flick, 0.53), vec2(0.15, 0.19), 1.1, 1.25, skin))
    .join(lump(side - vec2(0.12 + flick, 0.55), vec2(0.08, 0.12), 1.25, 1.3, blush))
    .join(lump(side - vec2(0.55, 0.35), vec2(0.18, 0.16), 1.1, 1.3, skin.mix(blush, 0.6)))
    .join(lump(side - vec2(0.6, 0.38), vec2(0.08, 0.075), 1.3, 1.35, ink))
    .join(lump(side - vec2(1.45, 0.23), vec2(0.07, 0.1), 1.15, 1.2, ink))
    .join(open_mouth(side, figure.yawn))
}

fn open_mouth(side: Vec2, yawn: F32) -> Surface {
  gape = max(yawn, 0.001)
  from_hinge = side - vec2(0.95, 0)
  lump(from_hinge - vec2(0.55, 0) * gape, vec2(0.7, 0.6) * gape, 1.4, 1.45, gums)
    .join(lump(from_hinge - vec2(0.3, 0) * gape, vec2(0.32, 0.3) * gape, 1.5, 1.5, gums * 0.25))
    .join(lump(from_hinge - vec2(0.95, 0.36) * gape, vec2(0.17, 0.09) * gape, 1.5, 1.6, ivory))
}

// Half an egg, whose rim is at the height `low` and whose crown is at `high`.
fn lump(offset: Vec2, radii: Vec2, low: F32, high: F32, tone: Rgb) -> Surface {
  slope = offset / radii
  outside = (slope.length() - 1) * min(radii.x, radii.y)
  Surface {
    outside,
    z: mix(low, high, sqrt(saturate(1 - slope.length_squared()))),
    slope,
    color: tone,
  }
}

// Joins two shapes. Where they overlap the higher one shows, and elsewhere the nearer.
fn Surface.join(self, other: Surface) -> Surface {
  overlap = @outside < 0 and other.outside < 0
  shows_other = if overlap { other.z > @z } else { other.outside < @outside }
  Surface { ..(if shows_other { other } else { self }), outside: min(@outside, other.outside) }
}
