// The mark on ground that has been silted, until its mud settles.
import graphics { Frame, RenderPass, Texture }
import shading { Rgba, Vec2, fract, rgba, smoothstep, srgb }
import ./bends
import ./layers { paint_cells, sample_smoothly }
import ./patterns { mottle }
import ./sky { Sky }

const wet = srgb(0x5c3a1e)
const drying = srgb(0x9c6b3c)

pub type Mud { cover: Texture }

// This is none if no cell is muddy, so that most frames do no work for it.
pub fn Mud.of(edit frame: Frame, cells: [Bool]) -> Mud? {
  if cells.is_empty() { return none }
  Mud {
    cover: paint_cells(
      edit frame,
      cell => rgba(if cells.get(cell) == true { 1 } else { 0 }, 0, 0, 0),
    ),
  }
}

pub fn Mud.draw(self, edit pass: RenderPass, sky: Sky) {
  pass.fill_with_alpha(:alpha, pixel => {
    at = pixel.position_2d()
    color(at, sample_smoothly(@cover, bends.to_grid(at)).r, sky)
  })
}

// It's raked, and has a dark rim, so that it isn't taken for a path. Night doesn't dim it, since
// that's when most of it is seen.
fn color(at: Vec2, cover: F32, sky: Sky) -> Rgba {
  grain = mottle(at * 1.3)
  furrow = sky.coverage(((fract((at.x + at.y) / 2 + grain * 0.15) - 0.5).abs() - 0.15) * 1.4)
  rim = smoothstep(0.75, 0.6, cover)
  (drying.mix(wet, max(furrow, rim)) * (0.85 + grain * 0.3)).with_alpha(
    smoothstep(0.4, 0.5, cover) * 0.8
  )
}
