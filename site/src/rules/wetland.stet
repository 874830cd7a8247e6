// The whole simulation. Other modules can only change it through the methods here, so its claims
// hold at every tick, whatever the viewer does.
import bytes { Bytes }
import ./calendar { Calendar, NightLeft }
import ./dice { Dice }
import ./grid { Cell }
import ./hippo { Hippo, Wish }
import ./instinct { Instinct, Surroundings }
import ./landscape { Landscape }
import ./pasture { Pasture }
import ./terrain { Terrain }
import ./total
import ./trail

// The herd grows as new pools make room for it.
const first_adults = 22
const first_calves = 4
const calves_per_pool = 2
const largest_herd = 40
const noon = calendar.daylight_ticks / 2

// Sowing and silting have the same brush.
pub const brush_radius = 4

// By day, the grass grows and the ground heals once in this many ticks.
const growing_period = 80

// A hippo that isn't resting drops dung about once in this many ticks.
const dung_period = 160

pub type Wetland {
  pub readonly now: Calendar,
  pub readonly terrain: Terrain,
  pub readonly pasture: Pasture,
  pub readonly hippos: List<Hippo> = [],
  instincts: List<Instinct> = [],
  dice: Dice,
}
  // Nutrients eaten on land equal those still in animals plus those dropped along the way.
  claim @pasture.eaten == @hippos.sum(hippo => hippo.belly) + @pasture.dropped
  // A hippo rests only in water that's deep enough to cover it, with room to lie.
  claim every hippo in @hippos { hippo.rests_where_it_fits(@terrain) }
  // A hippo that's out can always get home in time, so the sun never rises on one that's still out.
  claim every hippo in @hippos { hippo.can_get_home(@terrain, @now.night_left()) }
  claim every hippo in @hippos { @now.is_night() or hippo.activity is :resting | :wading }
  // No hippo counts on getting home faster than the ground allows.
  claim every hippo in @hippos { hippo.trail.can_be_walked(@terrain) }
  claim @terrain.level == @now.water_level()
  claim are_paired(@hippos, @instincts)
  // The channels are made entirely by commuting, whatever is asked of the wetland.
  claim every pub method {
    identical(@terrain.land, old @terrain.land) and is_dug_by(old @hippos, old @terrain, @terrain)
  }
  // Dung is dropped along the way, and appears nowhere else.
  claim every pub method { is_dunged_by(@hippos, old @pasture, @pasture) }
  // Mud comes from nothing but silting.
  claim every pub method except [silt] {
    @terrain.mud.is_empty() or @terrain.mud == old @terrain.mud
  }

pub Wetland is Bytes

// Each hippo has the instinct at the same place in the other list, and any mother is in the herd.
spec fn are_paired(hippos: [Hippo], instincts: [Instinct]) -> Bool {
  instincts.size == hippos.size and every instinct in instincts {
    if instinct.mother is some(mother) { mother < hippos.size }
  }
}

// It's finishing a step on its way out to graze, or on its way home.
spec fn is_commuter(hippo: Hippo) -> Bool {
  (hippo.activity == :foraging or hippo.activity == :homeward)
    and hippo.move.gait == :walking
    and hippo.move.ticks_left == 1
}

// The ground has only sunk within reach of a commuter's feet.
spec fn is_dug_by(hippos: [Hippo], earlier: Terrain, later: Terrain) -> Bool {
  every cell: Cell {
    later.bed[cell] >= earlier.bed[cell] or any hippo in hippos {
      is_commuter(hippo) and later.is_within_reach(cell, hippo.move.from)
    }
  }
}

// Each commuter has cut the cell that it stepped from.
spec fn is_trodden_by(hippos: [Hippo], earlier: Terrain, later: Terrain) -> Bool {
  every hippo in hippos {
    if is_commuter(hippo) { later.is_trodden_since(earlier, hippo.move.from) }
  }
}

// The ground under the mud is as it began, and the rest has only healed by a few millimeters.
spec fn has_settled(earlier: Terrain, later: Terrain) -> Bool {
  later.mud.is_empty() and every cell: Cell {
    if earlier.is_muddy(cell) {
      later.bed[cell] == earlier.land.heights[cell]
    } else {
      0 <= later.bed[cell] - earlier.bed[cell] <= 6
    }
  }
}

// There's only fresh dung under a hippo that's up and about.
spec fn is_dunged_by(hippos: [Hippo], earlier: Pasture, later: Pasture) -> Bool {
  every cell: Cell {
    later.dung[cell] <= earlier.dung[cell]
      or any hippo in hippos { hippo.activity != :resting and hippo.move.from == cell }
  }
}

// Each hippo has gone a cell at most. One that was foraging has turned back if the night only just
// covers its way home, and one that was homeward has stopped nowhere but there.
spec fn keeps_time(earlier: [Hippo], later: [Hippo], night_left: Int) -> Bool {
  earlier.size <= later.size and every i, was in earlier {
    is_time = night_left == was.trail.return_time() + was.caution
    (later[i].cell() == was.cell() or grid.are_neighbors(later[i].cell(), was.cell()))
      and match was.activity {
        :foraging => later[i].activity == (if is_time { :homeward } else { :foraging })
        :homeward => later[i].activity == :homeward
          or (later[i].activity == :resting and was.cell() == was.trail.home())
        :resting | :wading => later[i].activity != :homeward
      }
  }
}

// Each hippo is one tick further through its move, or has begun the next. One that was wading has
// then come to rest if the water covers it, with room to lie.
spec fn moves_on(earlier: [Hippo], later: [Hippo], terrain: Terrain) -> Bool {
  earlier.size <= later.size and every i, was in earlier {
    if was.is_ready() {
      can_rest = was.activity == :wading and was.fits(terrain, was.cell())
      later[i].move.ticks_left == later[i].move.ticks
        and (not can_rest or later[i].activity == :resting)
    } else {
      later[i].move.ticks_left == was.move.ticks_left - 1
    }
  }
}

// Calves may have been born, but no hippo has moved or changed what it's doing.
spec fn stay_put(earlier: [Hippo], later: [Hippo]) -> Bool {
  earlier.size <= later.size and every i, was in earlier {
    later[i].activity == was.activity and later[i].move == was.move and later[i].trail == was.trail
  }
}

// It begins a few seconds before the first dusk.
pub fn Wetland.empty(take land: Landscape, seed: u32) -> Wetland {
  claim result.terrain.bed == result.terrain.land.heights and result.terrain.mud.is_empty()

  now = Calendar { tick: calendar.daylight_ticks - 360 }
  var terrain = Terrain(land)
  terrain.level = now.water_level()
  Wetland { now, pasture: Pasture(terrain), terrain, dice: Dice(seed) }
}

// A new plain, with a pod of hippos in each lagoon.
pub fn Wetland.new(seed: u32) -> Wetland {
  claim result.terrain.bed == result.terrain.land.heights and result.terrain.mud.is_empty()
  claim never panics
  claim terminates

  var wetland = Wetland.empty(Landscape(seed), seed)
  for cell in wetland.terrain.land.starting_places(first_adults) { wetland.add_hippo(cell) }
  for _ in 0..first_calves { wetland.bear_calf() }
  wetland
}

fn Wetland.add_hippo(edit self, cell: Cell, mother: Size? = none) {
  proved require if mother is some(number) { number < @hippos.size }

  height = if mother is none { hippo.adult_height } else { hippo.newborn_height }
  @hippos.push(Hippo(cell, height, 1 + @dice.below(60)))
  @instincts.push(Instinct(u32(@dice.below(1_000_000)), mother))
}

// The first adults take turns to be mothers. Skipping along the list mixes up the lagoons.
fn Wetland.bear_calf(edit self) {
  if @hippos.size < first_adults { return }
  mother = @instincts.count(instinct => instinct.mother is not none) * 7 % first_adults
  @add_hippo(@hippos[mother].cell(), mother)
}

pub fn Wetland.mother_of(self, number: Size) -> Size? {
  require number < @hippos.size

  @instincts[number].mother
}

// Sows a round patch of sweet grass.
pub fn Wetland.sow(edit self, center: Cell) {
  claim never panics
  claim terminates

  for cell in grid.around(center, brush_radius) { @pasture.sow(@terrain, cell) }
}

// Covers a round patch with mud, which settles at the next tick of daylight.
pub fn Wetland.silt(edit self, center: Cell) {
  claim never panics
  claim terminates
  claim every cell: Cell {
    @terrain.is_muddy(cell)
      == (old @terrain.is_muddy(cell) or grid.distance_squared(cell, center) <= 20)
  }

  // It sows nothing, and leaves the ground, the hippos and their luck as they were.
  claim identical(self, Wetland { ..old self, terrain: @terrain })
  claim @terrain.bed == old @terrain.bed and @terrain.junctions == old @terrain.junctions

  @terrain.spread_mud(grid.around(center, brush_radius))
}

pub fn Wetland.tick(edit self) {
  claim never panics except [total.add]
  claim terminates
  claim @now.ticks_so_far() == old @now.ticks_so_far() + 1
  claim keeps_time(old @hippos, @hippos, @now.night_left())
  claim moves_on(old @hippos, @hippos, @terrain)
  claim is_trodden_by(old @hippos, old @terrain, @terrain)
  claim Wetland.scatter_dung.calls.size == 1

  // Nothing is dug by day, whatever counts as commuting.
  claim if not old @now.is_night() {
    every cell: Cell { @terrain.bed[cell] >= old @terrain.bed[cell] }
  }

  // Mud waits out the night, when no ground rises, and is gone by the next dusk.
  claim if old @now.is_night() {
    @terrain.mud == old @terrain.mud
      and every cell: Cell { @terrain.bed[cell] <= old @terrain.bed[cell] }
  } else {
    has_settled(old @terrain, @terrain)
  }

  @wear_paths()
  @pass_time()
  @scatter_dung()
  if @now.tick == noon { @raise_calves() }
}

fn Wetland.raise_calves(edit self) {
  claim stay_put(old @hippos, @hippos)

  for i in 0..@hippos.size { @grow(i) }
  room = first_adults + first_calves + @new_pools().size * calves_per_pool
  if @hippos.size < min(room, largest_herd) { @bear_calf() }
}

fn Wetland.grow(edit self, i: Int) { @hippos[i].grow(@terrain) }

// The junctions that are deep enough to cover a grown hippo.
pub fn Wetland.new_pools(self) -> List<Cell> {
  @terrain.junctions.filter(cell => @terrain.depth(cell) >= hippo.adult_height)
}

// Only commuting wears the ground. Hippos tread lightly while they graze or wallow.
fn Wetland.wear_paths(edit self) {
  claim is_dug_by(@hippos, old @terrain, @terrain)
    and is_trodden_by(@hippos, old @terrain, @terrain)
  claim @terrain.is_worn_from(old @terrain)

  for i in 0..@hippos.size {
    invariant @terrain.is_worn_from(old @terrain)
    invariant is_dug_by(@hippos, old @terrain, @terrain)

    // The commuters so far have left their marks, and later ones only deepen those.
    invariant is_trodden_by(@hippos[..i], old @terrain, @terrain)

    (activity, move) = (@hippos[i].activity, @hippos[i].move)
    is_commuting = activity is :foraging | :homeward and move.gait == :walking
    if is_commuting and @hippos[i].is_ready() { @tread(move.from) }
  }
}

fn Wetland.tread(edit self, cell: Cell) {
  @terrain.tread(cell)
  prove every hippo in @hippos { hippo.trail.can_be_walked(@terrain) } by {
    trail.stays_walkable(hippo.trail, old @terrain, @terrain)
  }
}

fn Wetland.pass_time(edit self) {
  claim keeps_time(old @hippos, @hippos, @now.night_left())
  claim moves_on(old @hippos, @hippos, @terrain)
  claim every cell: Cell { @pasture.dung[cell] <= old @pasture.dung[cell] }
  claim identical(@terrain.land, old @terrain.land)
  claim every cell: Cell { @terrain.bed[cell] >= old @terrain.bed[cell] }
  claim if old @now.is_night() {
    @terrain.bed == old @terrain.bed
      and @terrain.junctions == old @terrain.junctions
      and @terrain.mud == old @terrain.mud
  } else {
    has_settled(old @terrain, @terrain)
  }

  // The ground can't rise at night, when hippos are counting on their ways home and their pools.
  if not @now.is_night() { @terrain.settle() }
  if not @now.is_night() and @now.tick % growing_period == 0 {
    @terrain.heal()
    @pasture.grow(@terrain, @now.season().growth)
  }

  @now.advance()
  @terrain.level = @now.water_level()
  night_left = @now.night_left()
  wishes = gather_wishes(@hippos, edit @instincts, night_left, @terrain, @pasture)
  move_herd(edit @hippos, wishes, night_left, @terrain, edit @pasture)
}

fn gather_wishes(
  hippos: [Hippo],
  edit instincts: [Instinct],
  night_left: NightLeft,
  terrain: Terrain,
  pasture: Pasture,
) -> List<Wish> {
  proved require are_paired(hippos, instincts)
  claim are_paired(hippos, instincts) and result.size == hippos.size

  var wishes = List.filled(hippos.size, Wish.wait)
  for i, hippo in hippos {
    if not hippo.is_ready() { continue }
    others = homes_of_others(hippos, i)
    mother: read Hippo? = if instincts[i].mother is some(number) and not hippo.is_grown() {
      hippos[number]
    } else {
      none
    }

    wishes[i] =
      instincts[i].wish(hippo, Surroundings { terrain, pasture, others, mother, night_left })
  }

  wishes
}

fn homes_of_others(hippos: [Hippo], number: Size) -> List<Cell> {
  var homes = List<Cell>()
  for i, other in hippos {
    if i != number and other.is_grown() { homes.push(other.trail.home()) }
  }

  homes
}

fn move_herd(
  edit hippos: List<Hippo>,
  wishes: [Wish],
  night_left: NightLeft,
  terrain: Terrain,
  edit pasture: Pasture,
) {
  proved require wishes.size == hippos.size
  proved require every hippo in hippos { hippo.can_get_home(terrain, night_left + 1) }
  proved require every hippo in hippos { hippo.trail.can_be_walked(terrain) }
  spec unaccounted = old (pasture.eaten - hippos.sum(hippo => hippo.belly) - pasture.dropped)
  claim pasture.eaten - hippos.sum(hippo => hippo.belly) - pasture.dropped == unaccounted
  claim keeps_time(old hippos, hippos, night_left)
  claim moves_on(old hippos, hippos, terrain)
  claim pasture.dung == old pasture.dung
  claim every hippo in hippos {
    hippo.can_get_home(terrain, night_left)
      and hippo.rests_where_it_fits(terrain)
      and hippo.trail.can_be_walked(terrain)
  }

  for i in 0..hippos.size { hippos[i].tick(wishes[i], night_left, terrain, edit pasture) }
}

fn Wetland.scatter_dung(edit self) {
  claim stay_put(old @hippos, @hippos)
  claim is_dunged_by(@hippos, old @pasture, @pasture)

  // Every hippo that's up has one chance, whatever it's doing.
  claim every number, hippo in old @hippos {
    Wetland.roll_for_dung(i: number).calls.size == (if hippo.activity == :resting { 0 } else { 1 })
  }

  for i in 0..@hippos.size {
    if @hippos[i].activity != :resting { @roll_for_dung(i) }
  }
}

fn Wetland.roll_for_dung(edit self, i: Int) {
  proved require 0 <= i < @hippos.size
  claim before Dice.below(_, count) { count == dung_period }
  claim Dice.below.calls.size == 1
  claim (@hippos[i].belly < old @hippos[i].belly)
    == (Dice.below returned 0 and old @hippos[i].belly > 0)

  if @dice.below(dung_period) == 0 { @hippos[i].drop_dung(edit @pasture) }
}
