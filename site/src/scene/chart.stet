// The plain as a surveyor would draw it, in ink and wash. It always shows high water, so that one
// day can be compared with another.
import graphics { Frame }
import shading { Camera2d, Rgb, Rgba, Vec2, fract, noise, rgba, smoothstep, srgb }
import ../rules/calendar { Season }
import ../rules/grid { cell_count }
import ../rules/landscape { Height, Landscape }
import ../rules/terrain { bare_wear }
import ./bends
import ./figures { Figure }
import ./layers { paint_cells, sample_smoothly }
import ./margin
import ./mud { Mud }
import ./patterns { askew, mottle, speck_near }
import ./rings { Ring }
import ./sky { Sky }

const paper = srgb(0xf1ebd0)
const lowland = srgb(0xcfdcab)
const woodland = srgb(0x94b781)
const sepia = srgb(0x9a7b4f)
const pale_wash = srgb(0x92cfe6)
const deep_wash = srgb(0x2f76b8)
const blue_ink = srgb(0x1f4f86)
const red_ink = srgb(0xd6455d)
const gold_ink = srgb(0xf2c230)

pub type Shape = patch | dot | line

// What the map's colors and marks stand for.
pub table Symbol | label: Str    | shape: Shape | color: Rgb                    | is_on_past_maps: Bool {
  pool           | "Pool"        | :patch       | deep_wash                     | true
  channel        | "Channel"     | :patch       | pale_wash.mix(deep_wash, 0.4) | true
  shore          | "Shore"       | :line        | blue_ink                      | true
  path           | "Path"        | :patch       | paper.mix(sepia, 0.5)         | true
  low_ground     | "Low ground"  | :patch       | lowland                       | true
  high_ground    | "High ground" | :patch       | paper                         | true
  wood           | "Woods"       | :patch       | woodland                      | true
  sweet_grass    | "Sweet grass" | :patch       | gold_ink                      | false
  hippo          | "Hippo"       | :dot         | red_ink                       | false
  grid_line      | "20 m grid"   | :line        | paper.mix(sepia, 0.5)         | true
}

// What one sheet shows. A sheet of the past has no sweet grass, hippos or mud.
pub data Sheet {
  land: read Landscape,
  bed: [Height],
  sweetness: [u8] = [],
  hippos: [Figure] = [],
  mud: [Bool] = [],
} where bed.size == cell_count

pub fn draw(take frame: Frame, sheet: Sheet, markers: [Ring], camera: Camera2d, sky: Sky) {
  cells = paint_cells(
    edit frame,
    cell => rgba(
      F32(Season.flood.level - sheet.bed[cell]) / 1000,
      F32(sheet.land.heights[cell] - sheet.bed[cell]) / bare_wear,
      F32(sheet.land.heights[cell]) / 1000,
      if sheet.sweetness.get(cell) is some(1..=255) { 1 } else { 0 },
    ),
  )

  silt = Mud.of(edit frame, sheet.mud)
  dots = sheet.hippos.map(hippo => Ring {
    at: hippo.at(),
    color: red_ink.opaque(),
    width: hippo.size * 0.55,
  })

  margin.render_within(frame, camera, (edit pass) => {
    pass.fill(pixel => {
      at = pixel.position_2d()
      cell = sample_smoothly(cells, bends.to_grid(at))
      pixels_from_shore = cell.r.abs() / max(pixel.width_of(_ => cell.r), 0.0001)
      color(at, cell, sky).mix(blue_ink, smoothstep(1.2, 0.4, pixels_from_shore))
    })

    if silt is some(mud) { mud.draw(edit pass, sky) }
    rings.draw(edit pass, dots + markers, sky)
  })
}

fn color(at: Vec2, cell: Rgba, sky: Sky) -> Rgb {
  Rgba { r: depth, g: wear, b: height, a: sweetness } = cell
  stipple = sky.coverage((speck_near(askew(at) * 2, 0.25).offset.length() - 0.2) / 2)
  land = lowland
    .mix(paper, smoothstep(0.2, 0.5, height))
    .mix(woodland * (1 - stipple * 0.5), smoothstep(0.6, 0.63, height))
    .mix(gold_ink, smoothstep(0.3, 0.5, sweetness) * 0.8)
    .mix(sepia, smoothstep(0.2, 0.8, wear) * (0.2 + stipple * 0.7))

  wash =
    pale_wash.mix(deep_wash, smoothstep(0, 0.7, depth) * 0.5 + smoothstep(1.35, 1.45, depth) * 0.45)
  inked = (if depth > 0 { wash } else { land }).mix(sepia, graticule(at, sky) * 0.2)
  inked * (0.93 + mottle(at * 0.3) * 0.07 + noise(at * 5) * 0.04)
}

// Faint lines, twenty meters apart.
fn graticule(at: Vec2, sky: Sky) -> F32 {
  from_line = ((at / 20 + 0.5).map(fract) - 0.5).abs() * 20
  sky.coverage(min(from_line.x, from_line.y) - sky.pixel * 0.5)
}
