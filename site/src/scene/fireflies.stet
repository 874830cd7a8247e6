// Fireflies rise from the damp banks at night, so there are more of them as the channels spread.
import shading { direction, random, saturate, sin, srgb }
import ../rules/grid { cell_count }
import ../rules/terrain { Terrain }
import ./bends
import ./rings { Ring }
import ./sky { Sky }

const haunts = 900
const glow = srgb(0xf2ff9a)

// Each is a bright dot in a halo.
pub fn lights(terrain: Terrain, sky: Sky) -> List<Ring> {
  var rings = List<Ring>()
  for k in 0..haunts {
    cell = (random(k) * cell_count).to_int_clamped(0, cell_count - 1)
    blink = saturate(sin(sky.seconds * 1.1 + F32(k)) * 1.5) * sky.night
    if blink == 0 or not (-300 < terrain.bed[cell] < 300) { continue }

    wander = direction(sky.seconds * 0.4 + F32(k)) * 1.3 + direction(F32(k) * 3 - sky.seconds) * 0.5
    at = bends.middle_of(cell) + wander
    rings.push(Ring { at, color: glow.with_alpha(blink * 0.14), blur: 0.8 })
    rings.push(Ring { at, color: glow.with_alpha(blink), width: 0.08, blur: 0.06 })
  }

  rings
}
