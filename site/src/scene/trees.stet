// The groves on the islands. They're only scenery, but they show why the paths bend.
import gpu
import graphics { RenderPass }
import shading { Quad, Rgb, Rgba, Vec2, direction, mix, sin, smoothstep, srgb, vec2, vec3 }
import ../rules/dice { Dice }
import ../rules/landscape { Patch }
import ./bends
import ./patterns { mottle }
import ./sky { Sky, over_shadow }

table Species | leaves: Rgb {
  fig         | srgb(0x2f7d45)
  acacia      | srgb(0x7ba63e)
  palm        | srgb(0x58ad52)
  flame_tree  | srgb(0x4c8f3e)
}

const blossom = srgb(0xf2683a)

const mixture: List<Species> = [
  :fig, :fig, :fig, :acacia, :acacia, :palm, :palm, :palm, :flame_tree,
]

// Turning by this much each time spreads things evenly round a point.
const golden_angle = 2.4

pub data Tree { at: Vec2, radius: F32, leaves: Rgb, is_palm: Bool, blooms: Bool }

// Each grove has its tallest tree in the middle. The list runs from low to high, as it's drawn.
pub fn plant(islands: [Patch], seed: u32) -> List<Tree> {
  var trees = List<Tree>(), dice = Dice(seed)
  for island in islands {
    for k in reverse 0..(island.radius.powi(2) * 0.36).to_int_clamped(1, 14) {
      species = mixture[dice.below(mixture.size)]
      offset = direction(F32(k) * golden_angle + island.center.x) * F32(k).sqrt() * 1.9
      trees.push(Tree {
        at: bends.to_picture(island.center + offset),
        radius: dice.between(2.4, 3.3) - F32(k) * 0.08,
        leaves: species.leaves * dice.between(0.85, 1.15),
        is_palm: species == :palm,
        blooms: species == :flame_tree,
      })
    }
  }

  trees
}

pub fn draw(edit pass: RenderPass, trees: [Tree], sky: Sky) {
  pass.draw_quads(
    gpu.Buffer.of(trees),
    :alpha,
    tree => Quad.square(tree.at, tree.radius * 2.2),
    (pixel, tree) => tree.color(pixel.position_2d(), sky),
  )
}

fn Tree.color(self, at: Vec2, sky: Sky) -> Rgba {
  swayed = at + vec2(sin(sky.seconds * 0.9 + @at.x), 0) * 0.06
  shadow = smoothstep(0.2, -0.3, @outside(swayed - sky.shadow_offset(@radius * 0.5)))
  over_shadow(@foliage(swayed, sky), sky.coverage(@outside(swayed)), shadow * 0.45)
}

// How far a point is beyond the edge of the crown.
fn Tree.outside(self, at: Vec2) -> F32 {
  reach = if @is_palm { 1 - @off_frond(at).powi(2) * 0.8 } else { 0.66 + mottle(at * 1.3) * 0.5 }
  (at - @at).length() - reach * @radius
}

// This is 0 along the rib of a palm's frond, and 1 midway between two.
fn Tree.off_frond(self, at: Vec2) -> F32 {
  offset = at - @at
  sin(offset.y.atan2(offset.x) * 5.5 + offset.length() * 0.5 + @at.y).abs()
}

fn Tree.foliage(self, at: Vec2, sky: Sky) -> Rgb {
  slope = (at - @at) / @radius
  light = sky.light_on(at, vec3(slope.x, slope.y, 0.7))
  if @is_palm {
    return @leaves * light * (0.55 + slope.length()) * mix(1.25, 0.6, @off_frond(at))
  }

  boughs = mottle(at * 1.3)
  relief = smoothstep(-0.15, 0.15, boughs - mottle((at + sky.toward_light.xy() * 0.3) * 1.3))
  flowers = if @blooms { smoothstep(0.4, 0.55, mottle(at * 2.5)) } else { 0 }
  @leaves.mix(blossom, flowers) * light * (0.45 + boughs * 0.5 + relief * 0.55)
}
