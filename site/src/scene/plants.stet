// Each cell has one small thing on it, which the GPU chooses from the state of the ground there.
import gpu
import graphics { RenderPass }
import math { tau }
import shading {
  Rgb, Rgba, Vec2, cos, direction, noise, random, rgb, saturate, sin, smoothstep, srgb, vec2,
}
import ../rules/grid { cell_count, columns }
import ./bends
import ./layers { Layers, Spot }
import ./sky { Sky, over_shadow }

const blade_root = srgb(0x3f7c40)
const blade_tip = srgb(0x8fc05c)
const straw = srgb(0xdcc875)
const papyrus_heart = srgb(0x14543a)
const papyrus_tip = srgb(0x6fb84f)
const lily_pad = srgb(0x5cb565)
const lily_bloom = srgb(0xffd9ee)
const petal = srgb(0xffd83d)
const pollen = srgb(0xf08a24)
const droppings = srgb(0x6b542c)

type Kind = tuft | papyrus | lily | sweet_flower | dung

// `radius` is in cells, and is 0 if there's nothing to see.
data Plant { kind: Kind, at: Vec2, radius: F32, luck: F32 }

// The two triangles of a square.
const corners: [Vec2; _] = [
  vec2(-1, -1), vec2(1, -1), vec2(-1, 1), vec2(-1, 1), vec2(1, -1), vec2(1, 1),
]

// The plants are one long list of triangles, since some GPUs are slow with so many tiny instances.
pub fn draw(edit pass: RenderPass, plants: Plants, sky: Sky) {
  camera = pass.camera
  pass.draw(
    :triangles,
    cell_count * corners.size,
    1,
    :alpha,
    (number, _) => {
      plant = plants.all.items().get(u32.wrap(number) / 6) else panic("each cell has a plant")
      at = plant.at + corners[u32.wrap(number) % 6] * plant.radius * 1.4
      (camera.project(at), (at, plant))
    },
    (_, (at, plant), _) => plant.color(at, sky),
  )
}

pub type Plants { all: gpu.Buffer<Plant> }

pub fn Plants.new(layers: Layers) -> Plants {
  Plants { all: gpu.Buffer.filled_by(cell_count, cell => plant_in(cell, layers)) }
}

pub fn site_in(cell: Size) -> Vec2 {
  jitter = vec2(random(cell +% cell_count), random(cell -% cell_count))
  bends.to_picture(vec2(F32(cell % columns), F32(cell / columns)) + jitter)
}

fn plant_in(cell: Size, layers: Layers) -> Plant {
  (at, luck) = (site_in(cell), random(cell))
  (kind, radius) = choose(layers.spot(at), reediness(at, layers), at, luck)
  Plant { kind, at, radius, luck }
}

// Every size grows from nothing, so that plants don't pop up as the ground changes.
fn choose(spot: Spot, reeds: F32, at: Vec2, luck: F32) -> (Kind, F32) {
  if reeds > 0 { return (:papyrus, reeds * (0.6 + luck * 0.5)) }
  if spot.depth > 0 {
    // Lilies grow in quiet shallows, and wherever dung has fed the water.
    quiet = smoothstep(0.45, 0.6, noise(at * 0.25)) * smoothstep(1, 0, spot.wear)
    shallow = smoothstep(0.05, 0.2, spot.depth) * smoothstep(1.4, 1, spot.depth)
    return (:lily, shallow * max(quiet, smoothstep(0.2, 0.5, spot.dung)) * (0.25 + luck * 0.25))
  }

  if spot.sweetness > 0.02 {
    return (
      :sweet_flower,
      spot.sweetness.sqrt() * (0.25 + spot.grass * 0.75) * (0.25 + luck * 0.35),
    )
  }

  if spot.dung > 0.35 { return (:dung, smoothstep(0.35, 0.8, spot.dung) * 0.28) }
  (
    :tuft,
    smoothstep(0.3, 0.9, spot.grass) * smoothstep(0.9, 1.3, luck + spot.roughness * 0.6) * 0.8,
  )
}

// Papyrus stands in clumps, with its feet at the water's edge.
fn reediness(at: Vec2, layers: Layers) -> F32 {
  var deepest_nearby: F32 = -1
  for k in 0..4 {
    deepest_nearby = max(deepest_nearby, layers.depth(at + direction(F32(k) * tau / 4) * 1.7))
  }

  smoothstep(0.05, 0.25, deepest_nearby) * smoothstep(0, -0.08, layers.depth(at))
    * smoothstep(0.38, 0.55, noise(at * 0.21 + 9))
}

fn Plant.color(self, at: Vec2, sky: Sky) -> Rgba {
  radius = max(@radius, 0.001)
  sway = sin(sky.seconds * 1.6 - @at.x * 0.3 + @luck * 2) * 0.09
  offset = (at - @at) / radius
  point = offset - vec2(sway * offset.length(), 0)
  cover = sky.coverage((point.length() - @outline(point.y.atan2(point.x) + @luck * 60)) * radius)

  // Sweet grass glows a little at night, so that the viewer can see where it is.
  glow = if @kind == :sweet_flower { rgb(0.65, 0.5, 0) * sky.night } else { rgb(0, 0, 0) }
  leaf = @tint(point.length(), sky) * (sky.light(at) + glow)
  shade = smoothstep(0.95, 0.3, (offset - sky.shadow_offset(0.25)).length()) * 0.25
  solidity: F32 = if @kind == :tuft { 0.7 } else { 1 }
  over_shadow(leaf, cover * solidity, shade * solidity)
}

// How far the plant reaches at an angle, as a share of its radius.
fn Plant.outline(self, angle: F32) -> F32 {
  match @kind {
    :tuft => 0.35 + (1 - sin(angle * 4.5 + sin(angle * 3)).abs()) * 0.65
    :papyrus => 0.5 + (1 - sin(angle * 6.5 + sin(angle * 2)).abs()) * 0.5
    :lily => smoothstep(0.99, 0.93, cos(angle))
    :sweet_flower => 0.5 + cos(angle * 2.5).abs() * 0.5
    :dung => 0.7 + sin(angle * 3) * 0.15 + sin(angle * 5) * 0.1
  }
}

fn Plant.tint(self, from_middle: F32, sky: Sky) -> Rgb {
  match @kind {
    :tuft => blade_root.mix(blade_tip.mix(straw, sky.dryness), saturate(from_middle * @luck * 1.4))
    :papyrus => papyrus_heart.mix(papyrus_tip, saturate(from_middle * (0.3 + @luck * 0.8)))
    :lily => if @luck > 0.75 and from_middle < 0.45 {
      lily_bloom
    } else {
      lily_pad * (0.7 + @luck * 0.5)
    }
    :sweet_flower => pollen.mix(petal, smoothstep(0.2, 0.35, from_middle))
    :dung => droppings
  }
}
