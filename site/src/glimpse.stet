// As much of a save as the atlas shows.
import graphics { Frame }
import ./camera { Camera }
import ./rules/census { Census }
import ./rules/terrain { Terrain }
import ./save { Save }
import ./scene/chart { Sheet }
import ./scene/layers { plain_size }
import ./scene/sky { Sky }

pub type Glimpse { pub readonly census: Census, terrain: Terrain, sweetness: List<u8> }

// This is none for a damaged save.
pub fn Glimpse.of(saved: [u8]) -> Glimpse? {
  wetland = (try Save.from_bytes(saved)).wetland
  Glimpse {
    census: Census(wetland),
    terrain: wetland.terrain,
    sweetness: wetland.pasture.sweetness,
  }
}

pub fn Glimpse.draw(self, take frame: Frame) {
  sky = Sky(@census.now, 0, 0, plain_size.y / F32(frame.height))
  sheet = Sheet { land: @terrain.land, bed: @terrain.bed, sweetness: @sweetness, mud: @terrain.mud }

  chart.draw(frame, sheet, [], Camera().rectangle(), sky)
}
