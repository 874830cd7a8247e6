// The ground as feet have shaped it. Water stands wherever the ground is below the water table, so
// a path floods as soon as it's worn deep enough. Heights and depths are in millimeters.
import bytes { Bytes }
import ./calendar { Level }
import ./grid { Cell, Offset, cell_count }
import ./landscape { Height, Landscape }

// A path that's cut this deep is bare, and as quick as dry ground can be.
pub const bare_wear = 160

// A hippo is afloat in this much water, though its back is still in the sun.
pub const swimming_depth = 400

// A passage cuts this far into the cell underfoot, until that's as low as the bed of a lane.
const tread_depth = 90
const lane_bed = -750

// One passage lowers the cell at `offset` by `depth`, but not below `floor`.
data Dent { offset: Offset, depth: Size, floor: Height }

// Swimmers' feet barely touch the bottom, so a lane never gets deep enough to rest in.
const footprint: List<Dent> = grid.disc(1).map(offset => match offset.length_squared() {
  0 => Dent { offset, depth: tread_depth, floor: lane_bed }
  1 => Dent { offset, depth: 18, floor: -80 }
  else => Dent { offset, depth: 4, floor: 150 }
})

const basin: List<Dent> = grid.disc(5).map(offset => {
  distance = offset.length_squared()
  Dent { offset, depth: 62 - distance * 2, floor: Height(max(distance * 95 - 2800, -2000)) }
})

// The lanes that meet at a cell are counted where they cross this ring around it.
const lookout: List<Offset> = grid.ring(3)

const pool_spacing = 24

// A berth is a square of 3 by 3 cells, in which a grown hippo can lie any way round.
const berth: List<Offset> = grid.disc(1)

// How many ticks a step from a cell to its neighbor can take.
pub const slowest_step = 60
pub type StepTime = Int where 1 <= it <= slowest_step

const swimming_pace = 5
const path_pace = 9
const grass_pace = 16

// `junctions` has the middle of each basin that's been begun. `mud` says which cells have been
// silted, and is empty once it has settled. It `is_silted` for good once `settle` has raised any
// ground, and not before.
pub type Terrain {
  pub readonly land: Landscape,
  pub readonly bed: List<Height>,
  pub readonly junctions: List<Cell> = [],
  pub level: Level = 0,
  pub readonly mud: List<Bool> = [],
  pub readonly is_silted: Bool = false,
} where bed.size == cell_count and (mud.size == 0 or mud.size == cell_count)
  // Feet only ever cut down, and healing and silting stop at the natural ground.
  claim every cell in 0..cell_count { @bed[cell] <= @land.heights[cell] }
  // Nothing but a tread digs.
  claim every method except [tread, press] {
    identical(@land, old @land) and every cell: Cell { @bed[cell] >= old @bed[cell] }
  }

pub Terrain is Bytes

pub fn Terrain.new(take land: Landscape) -> Terrain { Terrain { bed: land.heights, land } }

// This is negative on dry land.
pub fn Terrain.depth(self, cell: Cell) -> Int { @level - Int(@bed[cell]) }

// Whether a hippo of this height could lie here. Mud can leave a scrap of deep water with sheer
// banks, so on a silted plain, the cell has to be part of a whole berth that's deep enough. On any
// other, depth is enough, since its pools shelve. Plains were also saved under that rule, and
// asking for a berth would change how they go on, or make their saves count as damaged.
pub fn Terrain.can_hold(self, cell: Cell, height: Int) -> Bool {
  @depth(cell) >= height
    and (not @is_silted or berth.any(offset => {
      grid.shifted(cell, offset) is some(middle) and @is_berth(middle, height)
    }))
}

fn Terrain.is_berth(self, middle: Cell, height: Int) -> Bool {
  berth.all(offset => grid.shifted(middle, offset) is some(cell) and @depth(cell) >= height)
}

// How far feet have cut below the natural ground.
pub fn Terrain.wear(self, cell: Cell) -> Int { Int(@land.heights[cell]) - @bed[cell] }

// A diagonal step is seven fifths as long as a straight one.
pub fn Terrain.step_time(self, from: Cell, to: Cell) -> StepTime {
  is_straight = grid.column(from) == grid.column(to) or grid.row(from) == grid.row(to)
  fifths = if is_straight { 5 } else { 7 }
  (((@pace(from) + @pace(to)) * fifths + 5) / 10).clamp(1, slowest_step)
}

// This is the same plain as `earlier`, with the water as high, and the ground nowhere higher.
pub spec fn Terrain.is_worn_from(self, earlier: Terrain) -> Bool {
  identical(@land, earlier.land)
    and @level == earlier.level
    and @is_silted == earlier.is_silted
    and every cell: Cell { @bed[cell] <= earlier.bed[cell] }
}

// A passage crumbles the cells beside it, and at a junction, the basin around that.
pub spec fn Terrain.is_within_reach(self, cell: Cell, underfoot: Cell) -> Bool {
  grid.distance_squared(cell, underfoot) <= 2 or any center in @junctions {
    grid.distance_squared(center, underfoot) <= 2 and grid.distance_squared(cell, center) <= 30
  }
}

// Since `earlier`, this cell has been cut by at least one passage.
pub spec fn Terrain.is_trodden_since(self, earlier: Terrain, cell: Cell) -> Bool {
  @bed[cell] <= max(earlier.bed[cell] - tread_depth, lane_bed)
}

// Wear never slows a step.
pub proof fn wear_never_slows(earlier: Terrain, later: Terrain, from: Cell, to: Cell) {
  require later.is_worn_from(earlier)
  claim later.step_time(from, to) <= earlier.step_time(from, to)

  // A step's time comes from the pace at each of its ends.
  wear_never_slows_pace(earlier, later, from)

  // The other end is alike.
  wear_never_slows_pace(earlier, later, to)
}

proof fn wear_never_slows_pace(earlier: Terrain, later: Terrain, cell: Cell) {
  require later.is_worn_from(earlier)
  claim later.pace(cell) <= earlier.pace(cell)

  prove later.wear(cell) >= earlier.wear(cell) and later.depth(cell) >= earlier.depth(cell)
  prove later.land.roughness[cell] == earlier.land.roughness[cell]
}

// The ticks that it takes to cross a cell. Roots and tussocks slow even a swimmer a little, which
// stops the channels from straightening as they age.
fn Terrain.pace(self, cell: Cell) -> Int {
  bareness = @wear(cell).clamp(0, bare_wear)
  buoyancy = @depth(cell).clamp(0, swimming_depth)
  walking = grass_pace + (path_pace - grass_pace) * bareness / bare_wear
  moving = walking + (swimming_pace - walking) * buoyancy / swimming_depth
  moving * (40 + Int(@land.roughness[cell])) / 40
}

// A hippo passes over a cell, which deepens it and crumbles its banks. Where channels meet, hippos
// turn and jostle, and churn out a whole basin.
pub fn Terrain.tread(edit self, cell: Cell) {
  claim @is_worn_from(old self) and @is_trodden_since(old self, cell)
  claim every other: Cell {
    @bed[other] == old @bed[other] or @is_within_reach(other, cell)
  }

  claim every center in old @junctions { @junctions.has(center) }

  prove every dent in basin { dent.offset.length_squared() <= 30 }
  @press(cell, footprint)
  if @has_room_for_pool(cell) and @is_junction(cell) { @junctions.push(@middle_of_fork(cell)) }
  if @junctions.first_where(junction => grid.distance_squared(junction, cell) <= 2)
      is some(center) {
    @press(center, basin)
  }
}

// Without this, each pool would creep along its channels until the plain was one lake.
fn Terrain.has_room_for_pool(self, cell: Cell) -> Bool {
  @junctions.all(other => grid.distance_squared(other, cell) >= pool_spacing * pool_spacing)
    and @land.remoteness(cell) > 0.9
}

// Whether three or more swimming lanes lead away from here.
fn Terrain.is_junction(self, cell: Cell) -> Bool {
  var lanes = 0, was_lane = @is_lane(grid.shifted(cell, lookout[lookout.size - 1]))
  for offset in lookout {
    is_lane = @is_lane(grid.shifted(cell, offset))
    if is_lane and not was_lane { lanes += 1 }
    was_lane = is_lane
  }

  @is_lane(cell) and lanes >= 3
}

// A fork can be seen from a little way up each of its arms. Its middle has the most water round it.
fn Terrain.middle_of_fork(self, near: Cell) -> Cell {
  grid.around(near, 2).max_by(cell => grid.around(cell, 1).count(other => @is_lane(other)))
    else near
}

fn Terrain.is_lane(self, place: Cell?) -> Bool {
  place is some(cell) and @depth(cell) >= swimming_depth
}

// Roots hold the banks together, so a dent spreads least where the ground is rough.
fn Terrain.press(edit self, center: Cell, dents: [Dent]) {
  claim @is_worn_from(old self) and @junctions == old @junctions
  claim every dent in dents {
    if dent.offset == Offset { x: 0, y: 0 } {
      @bed[center] <= max(old @bed[center] - dent.depth, dent.floor)
    }
  }

  claim every cell: Cell {
    @bed[cell] == old @bed[cell] or any dent in dents { grid.shifted(center, dent.offset) == cell }
  }

  for dent in dents {
    cell = grid.shifted(center, dent.offset) else continue
    floor = Int(dent.floor) + Int(@land.roughness[cell]) * dent.offset.length_squared()
    if @bed[cell] > floor {
      @bed[cell] = Height(max(Int(@bed[cell]) - dent.depth, floor))
    }
  }
}

// Paths that nobody uses grow over, and channels silt up, though much more slowly.
pub fn Terrain.heal(edit self) {
  claim every cell: Cell { @bed[cell] <= old @bed[cell] + 6 }

  for cell in 0..cell_count {
    rate: i16 = if @bed[cell] < -100 { 2 } else { 6 }
    @bed[cell] = min(@bed[cell] + rate, @land.heights[cell])
  }

  @junctions = @junctions.filter(junction => @bed[junction] < 0)
}

pub fn Terrain.is_muddy(self, cell: Cell) -> Bool { @mud.get(cell) == true }

// This only marks the cells. It leaves `is_silted` to `settle`, so that the rule on berths can't
// take a home from a hippo that's out for the night, and mud on unworn ground changes nothing.
pub fn Terrain.spread_mud(edit self, patch: [Cell]) {
  claim every cell: Cell { @is_muddy(cell) == (old @is_muddy(cell) or patch.has(cell)) }

  if @mud.is_empty() { @mud = List.filled(cell_count, false) }
  for cell in patch { @mud[cell] = true }
}

// The ground under the mud is as it began. A junction there is forgotten, or the next hippo to pass
// would churn out its basin again, though no lanes meet there.
pub fn Terrain.settle(edit self) {
  claim @mud.is_empty()
  claim every cell: Cell {
    @bed[cell] == (if old @is_muddy(cell) { @land.heights[cell] } else { old @bed[cell] })
  }

  claim every cell: Cell {
    @junctions.has(cell) == (old @junctions.has(cell) and not old @is_muddy(cell))
  }

  claim @is_silted == (old @is_silted or any cell: Cell { @bed[cell] != old @bed[cell] })

  // It does nothing if there's no mud.
  claim if old @mud.is_empty() { identical(self, old self) }

  if @mud.is_empty() { return }
  for cell in 0..cell_count {
    if @mud[cell] and @wear(cell) > 0 { (@bed[cell], @is_silted) = (@land.heights[cell], true) }
  }

  @junctions = @junctions.filter(junction => not @mud[junction])
  @mud.clear()
}
