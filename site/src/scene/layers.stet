// The wetland's cells as textures, and how a shader reads them smoothly.
import gpu
import graphics { Frame, Texture }
import shading { Rgba, Vec2, floor, rgba, transparent, vec2 }
import ../rules/grid { Cell, cell_count, columns, rows }
import ../rules/pasture { sweetest, tallest_grass }
import ../rules/terrain { bare_wear }
import ../rules/wetland { Wetland }
import ./bends

pub const plain_size = vec2(columns, rows)

// `depth` is in meters, and is negative on land. `dung` is in kilograms. The rest run from 0 to 1,
// though `wear` goes on to 2.
pub data Spot { depth: F32, wear: F32, grass: F32, roughness: F32, sweetness: F32, dung: F32 }

pub type Layers { ground: Texture, richness: Texture }

pub fn Layers.new(edit frame: Frame, wetland: Wetland) -> Layers {
  (terrain, pasture) = (wetland.terrain, wetland.pasture)
  ground = paint_cells(
    edit frame,
    cell => rgba(
      F32(terrain.depth(cell)) / 1000,
      min(F32(terrain.wear(cell)) / bare_wear, 2),
      F32(pasture.grass[cell]) / tallest_grass,
      F32(terrain.land.roughness[cell]) / 100,
    ),
  )

  richness = paint_cells(edit frame, cell => {
    rgba(F32(pasture.sweetness[cell]) / sweetest, F32(pasture.dung[cell]) / 1000, 0, 0)
  })

  Layers { ground, richness }
}

pub fn Layers.spot(self, at: Vec2) -> Spot {
  place = bends.to_grid(at)
  Rgba { r: depth, g: wear, b: grass, a: roughness } = sample_smoothly(@ground, place)
  richness = sample_smoothly(@richness, place)
  Spot { depth, wear, grass, roughness, sweetness: richness.r, dung: richness.g }
}

pub fn Layers.depth(self, at: Vec2) -> F32 { sample_smoothly(@ground, bends.to_grid(at)).r }

// A texture with a pixel for each cell.
pub fn paint_cells(edit frame: Frame, color: fn(Cell) -> Rgba) -> Texture {
  // A page sends a flat list of floats much faster than a list of records.
  var numbers = List.filled(cell_count * 4, F32(0))
  for cell in 0..cell_count {
    Rgba { r, g, b, a } = color(cell)
    (numbers[cell * 4], numbers[cell * 4 + 1]) = (r, g)
    (numbers[cell * 4 + 2], numbers[cell * 4 + 3]) = (b, a)
  }

  sent = gpu.Buffer.of(numbers)
  frame.render_to_texture(columns, rows, transparent, (edit pass) => {
    pass.fill_with_alpha(:replace, pixel => {
      (row, column, items) = (pixel.row(), pixel.column(), sent.items())
      if row >= rows or column >= columns or items.size < cell_count * 4 {
        panic("the texture has a pixel for each cell")
      }

      first = (row * columns + column) * 4
      rgba(items[first], items[first + 1], items[first + 2], items[first + 3])
    })
  })
}

// A cubic B-spline through the 16 nearest cells, which rounds off their corners. Each of the four
// samples is placed so that the GPU's own blending weighs four cells at once.
pub fn sample_smoothly(texture: Texture, at: Vec2) -> Rgba {
  corner = (at - 0.5).map(floor)
  t = at - 0.5 - corner
  cubed = t * t * t
  second = (cubed * 3 - t * t * 6 + 4) / 6
  far_share = (cubed * -2 + t * t * 3 + t * 3 + 1) / 6
  near = (corner - 0.5 + second / (vec2(1, 1) - far_share)) / plain_size
  far = (corner + 1.5 + cubed / 6 / far_share) / plain_size
  top = texture.sample(near).mix(texture.sample(vec2(far.x, near.y)), far_share.x)
  bottom = texture.sample(vec2(near.x, far.y)).mix(texture.sample(far), far_share.x)
  top.mix(bottom, far_share.y)
}
