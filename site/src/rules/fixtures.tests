// Simple ground for the tests to work on, and how they see what the brush has done to it.
import ./grid { Cell, cell_count }
import ./landscape { Landscape }
import ./pasture { Pasture }
import ./terrain { Terrain }
import ./wetland { Wetland }

pub fn at(x: Int, y: Int) -> Cell { grid.cell_at(x, y) else panic("off the plain") }

// A smooth lawn, 300 mm above the water.
pub fn lawn() -> Landscape {
  Landscape { heights: List.filled(cell_count, 300), roughness: List.filled(cell_count, 0) }
}

// The lawn, with a round pool two meters deep at each of these cells.
pub fn lawn_with_pools(centers: [Cell]) -> Landscape {
  var land = lawn()
  for cell in 0..cell_count {
    if centers.any(center => grid.distance_squared(cell, center) <= 9) {
      land.heights[cell] = -2000
    }
  }

  land
}

pub fn mud_in(terrain: Terrain) -> List<Cell> {
  grid.all_cells().filter(cell => terrain.is_muddy(cell))
}

pub fn sweet_grass_in(pasture: Pasture) -> List<Cell> {
  grid.all_cells().filter(cell => pasture.smells_sweet(cell))
}

// The brush's patch is spelled out here, to check the `grid.around` that the brush uses.
pub fn patch_at(center: Cell) -> List<Cell> {
  grid.all_cells().filter(cell => grid.distance_squared(cell, center) <= 20)
}

// The ground is as it began in the patch, and is the same as the twin's everywhere else.
pub fn expect_silted(wetland: Wetland, twin: Wetland, center: Cell) {
  var expected = copy twin.terrain.bed
  for cell in patch_at(center) { expected[cell] = twin.terrain.land.heights[cell] }
  expect wetland.terrain.bed == expected and wetland.terrain.mud.is_empty()
}
