// The grass, and the dung that feeds it. Both are measured in grams of nutrients.
import bytes { Bytes }
import ./grid { Cell, cell_count }
import ./terrain { Terrain, bare_wear }
import ./total

pub const tallest_grass = 1000
pub type Grass = i16 where 0 <= it <= tallest_grass

// A hippo's lips can't crop any closer than this.
pub const stubble = 80

// Sweet grass springs back overnight, but loses some sweetness with each bite, and a little with
// age.
pub const sweetest = 240
const sweetness_per_bite = 36
const sweet_growth = 100

// `eaten`, `dropped` and `rotted` are totals since the world began.
pub type Pasture {
  pub readonly grass: List<Grass>,
  pub readonly sweetness: List<u8>,
  pub readonly dung: List<Size>,
  pub readonly eaten: Size = 0,
  pub readonly dropped: Size = 0,
  rotted: Size = 0,
} where grass.size == cell_count and sweetness.size == cell_count and dung.size == cell_count
  // Whatever was dropped is lying on the ground, or has rotted into it.
  claim @dropped == @dung.sum() + @rotted
  // Nothing counts as eaten but a bite.
  claim every method except [bite] { @eaten == old @eaten }
  // Dung comes from nowhere but a hippo.
  claim every method except [drop_dung] {
    @dropped == old @dropped and every cell: Cell { @dung[cell] <= old @dung[cell] }
  }

pub Pasture is Bytes

// The banks of the lagoons begin short, since the hippos have been grazing those already.
pub fn Pasture.new(terrain: Terrain) -> Pasture {
  grass = List.filled_by(cell_count, cell => {
    Grass(
      (terrain.land.remoteness(cell) * tallest_grass).to_int_clamped(0, room_to_grow(terrain, cell))
    )
  })

  Pasture { grass, sweetness: List.filled(cell_count, u8(0)), dung: List.filled(cell_count, 0) }
}

// Crops a cell to stubble, and returns what came off it. Hippos don't feed in the water.
pub fn Pasture.bite(edit self, terrain: Terrain, cell: Cell) -> Size {
  claim result == old @grass.sum() - @grass.sum()
  claim @eaten == old @eaten + result and @dropped == old @dropped
  claim (result > 0) == (terrain.depth(cell) <= 0 and old @grass[cell] > stubble)
  claim every other: Cell {
    @grass[other] == old @grass[other] or (other == cell and result > 0)
  }

  if terrain.depth(cell) > 0 or @grass[cell] <= stubble { return 0 }
  mouthful = Int(@grass[cell]) - stubble
  @grass[cell] = stubble
  @sweetness[cell] -= min(@sweetness[cell], sweetness_per_bite)
  @eaten = total.add(@eaten, mouthful)
  mouthful
}

pub fn Pasture.drop_dung(edit self, cell: Cell, amount: Size) {
  claim every other: Cell {
    @dung[other] == old @dung[other] + (if other == cell { amount } else { 0 })
  }

  claim @dropped == old @dropped + amount and @eaten == old @eaten

  @dropped = total.add(@dropped, amount)
  @dung[cell] += amount
}

// Sweet grass comes up at once, but won't take in water or on a bare path.
pub fn Pasture.sow(edit self, terrain: Terrain, cell: Cell) {
  room = room_to_grow(terrain, cell)
  if room > stubble { (@grass[cell], @sweetness[cell]) = (Grass(room), sweetest) }
}

// How much a hippo would like to graze a cell.
pub fn Pasture.appeal(self, cell: Cell) -> Int {
  max(Int(@grass[cell]) - stubble, 0) * (if @sweetness[cell] > 0 { 2 } else { 1 })
}

pub fn Pasture.has_sweet_grass(self) -> Bool { @sweetness.any(sweetness => sweetness > 0) }

pub fn Pasture.smells_sweet(self, cell: Cell) -> Bool {
  @sweetness[cell] > 0 and @grass[cell] > stubble
}

// The grass grows by `growth`, and by whatever rots out of the dung on it.
pub fn Pasture.grow(edit self, terrain: Terrain, growth: u8) {
  claim @dropped == old @dropped and @eaten == old @eaten

  for cell in 0..cell_count {
    manure = @dung[cell].ceil_div(40)
    @dung[cell] -= manure
    @rotted += manure
    shoots = manure + (if @sweetness[cell] > 0 { sweet_growth } else { Int(growth) })
    @grass[cell] = Grass(min(@grass[cell] + shoots, room_to_grow(terrain, cell)))
    @sweetness[cell] -= min(@sweetness[cell], 1)
  }
}

// Grass drowns under water, is kept short by feet, and thins out in the shade of the islands.
fn room_to_grow(terrain: Terrain, cell: Cell) -> Int {
  if terrain.depth(cell) > 0 { return 0 }
  untrodden = tallest_grass - terrain.wear(cell).clamp(0, bare_wear) * tallest_grass / bare_wear
  sunlit = 400 + (100 - Int(terrain.land.roughness[cell])) * 15
  min(untrodden, sunlit)
}
