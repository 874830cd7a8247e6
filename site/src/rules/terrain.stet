// The ground as feet have shaped it. Water stands wherever the ground is below the water table, so
// a path floods as soon as it's worn deep enough. Heights and depths are in millimeters.
import ./calendar { Level }
import ./grid { Cell, cell_count }
import ./landscape { Height, Landscape }

// A path that's cut this deep is bare, and as quick as dry ground can be.
pub const bare_wear = 160

// A hippo is afloat in this much water, though its back is still in the sun.
pub const swimming_depth = 400

// Swimmers' feet barely touch the bottom, so a lane gets no deeper than this.
const lane_floor = -750
const footprint_depth = 34

// How many ticks a step from a cell to its neighbor can take.
pub const slowest_step = 60
pub type StepTime = Int where 1 <= it <= slowest_step

const swimming_pace = 7
const path_pace = 13
const grass_pace = 19

pub type Terrain {
  pub readonly land: Landscape,
  pub readonly bed: List<Height>,
  pub level: Level = 0,
} where bed.size == cell_count

pub fn Terrain.new(take land: Landscape) -> Terrain { Terrain { bed: land.heights, land } }

// This is negative on dry land.
pub fn Terrain.depth(self, cell: Cell) -> Int { @level - Int(@bed[cell]) }

// How far feet have cut below the natural ground.
pub fn Terrain.wear(self, cell: Cell) -> Int { Int(@land.heights[cell]) - @bed[cell] }

// A diagonal step is seven fifths as long as a straight one.
pub fn Terrain.step_time(self, from: Cell, to: Cell) -> StepTime {
  is_straight = grid.column(from) == grid.column(to) or grid.row(from) == grid.row(to)
  fifths = if is_straight { 5 } else { 7 }
  (((@pace(from) + @pace(to)) * fifths + 5) / 10).clamp(1, slowest_step)
}

// The ticks that it takes to cross a cell. Roots and tussocks slow even a swimmer a little, which
// stops the channels from straightening as they age.
fn Terrain.pace(self, cell: Cell) -> Int {
  bareness = @wear(cell).clamp(0, bare_wear)
  buoyancy = @depth(cell).clamp(0, swimming_depth)
  walking = grass_pace + (path_pace - grass_pace) * bareness / bare_wear
  moving = walking + (swimming_pace - walking) * buoyancy / swimming_depth
  moving * (60 + Int(@land.roughness[cell])) / 60
}

// A hippo passes over a cell, which deepens it and crumbles its banks.
pub fn Terrain.tread(edit self, cell: Cell) {
  claim every other: Cell { @depth(other) >= (old self).depth(other) }

  @dig(cell, footprint_depth, lane_floor)
  for offset in grid.neighbors {
    bank = grid.shifted(cell, offset) else continue
    steepest = 250 + offset.length_squared() * 300
    crumbled = footprint_depth / (2 * offset.length_squared())
    @dig(bank, crumbled, lane_floor + steepest)
  }
}

// Lowers a cell by `amount`, but not below `floor`.
fn Terrain.dig(edit self, cell: Cell, amount: Size, floor: Int) {
  if @bed[cell] > floor { @bed[cell] = Height(max(Int(@bed[cell]) - amount, floor)) }
}

// Paths that nobody uses grow over, and channels silt up, though much more slowly.
pub fn Terrain.heal(edit self) {
  for cell in 0..cell_count {
    rate: i16 = if @bed[cell] < 0 { 1 } else { 4 }
    @bed[cell] = min(@bed[cell] + rate, @land.heights[cell])
  }
}
