// A hippo, and the rules that it lives by. Something else chooses what it would like to do, and
// this module decides whether it may. So the claims here hold whatever is wished for.
import bytes { Bytes }
import ./calendar { NightLeft }
import ./grid { Cell, are_neighbors }
import ./pasture { Pasture, stubble }
import ./terrain { Terrain }
import ./total
import ./trail { Trail }

// A hippo wades when its pool has become too shallow or too small, until it finds other water.
pub type Activity = resting | foraging | homeward | wading
pub type Gait = standing | walking | grazing

// To `move_in` is to walk to a cell, and call it home from then on.
pub type Wish = wait | set_out | walk(Cell) | move_in(Cell) | graze(Cell)

// The millimeters of water that it takes to cover a hippo.
pub const adult_height = 1400
pub const newborn_height = 900
pub type Height = Int where newborn_height <= it <= adult_height

// The ticks that a hippo likes to have in hand when it gets home. It's never more than a second.
pub type Caution = Int where 1 <= it <= 60

pub type Ticks = Int where 1 <= it <= 100

const daily_growth = 15
const pause_ticks = 40
pub const chewing_ticks = 40
const within_reach = grid.disc(1)

// What a hippo is in the middle of. It takes `ticks` in all, of which `ticks_left` are to come.
pub data Move { gait: Gait, from: Cell, ticks: Ticks, ticks_left: Ticks }

// `belly` is in grams of nutrients.
pub type Hippo {
  pub readonly height: Height,
  pub readonly caution: Caution,
  pub readonly activity: Activity = :wading,
  pub readonly trail: Trail,
  pub readonly move: Move,
  pub readonly belly: Size = 0,
}
  // One that isn't out for the night is at home.
  claim if @activity is :resting | :wading { @trail.marks.size == 1 }

pub Hippo is Bytes

pub fn Hippo.new(cell: Cell, height: Height, caution: Caution) -> Hippo {
  move = Move { gait: :standing, from: cell, ticks: 1, ticks_left: 1 }
  Hippo { height, caution, trail: Trail(cell), move }
}

// The cell that it's on, or is stepping to.
pub fn Hippo.cell(self) -> Cell { @trail.end() }

// It fits where the water covers it, and on a silted plain, where it has room to lie too.
pub fn Hippo.fits(self, terrain: Terrain, cell: Cell) -> Bool { terrain.can_hold(cell, @height) }

pub fn Hippo.is_grown(self) -> Bool { @height == adult_height }

// Whether its next tick will act on a wish.
pub fn Hippo.is_ready(self) -> Bool { @move.ticks_left == 1 }

// A resting hippo is under water, at both ends of any step that it's taking, and has room to lie.
pub spec fn Hippo.rests_where_it_fits(self, terrain: Terrain) -> Bool {
  @activity != :resting
    or (terrain.depth(@cell()) >= @height
      and terrain.depth(@move.from) >= @height
      and @fits(terrain, @cell()))
}

// A hippo that's out has a home where it fits, and enough of the night left to get there.
// Once it has turned back, it has no more to spare than its caution.
pub spec fn Hippo.can_get_home(self, terrain: Terrain, night_left: Int) -> Bool {
  needed = @move.ticks_left + @trail.return_time()
  has_home = terrain.depth(@trail.home()) >= @height and @fits(terrain, @trail.home())
  match @activity {
    :foraging => has_home and needed + @caution <= night_left
    :homeward => has_home and needed <= night_left <= needed + @caution
    :resting | :wading => true
  }
}

// The grass has only changed on dry land, in this cell and the eight beside it.
spec fn is_cropped_around(
  center: Cell,
  terrain: Terrain,
  earlier: Pasture,
  later: Pasture,
) -> Bool {
  every cell: Cell {
    later.grass[cell] == earlier.grass[cell]
      or (terrain.depth(cell) <= 0 and grid.distance_squared(cell, center) <= 2)
  }
}

// There's more than stubble on dry land, in this cell or the eight beside it.
spec fn has_grass_around(center: Cell, terrain: Terrain, pasture: Pasture) -> Bool {
  any offset in within_reach {
    grid.shifted(center, offset) is some(cell)
      and terrain.depth(cell) <= 0
      and pasture.grass[cell] > stubble
  }
}

// There's grass a step away here, and the time to step, chew and step back before it has to turn.
pub spec fn Hippo.can_graze(
  self,
  to: Cell,
  night_left: Int,
  terrain: Terrain,
  pasture: Pasture,
) -> Bool {
  are_neighbors(@cell(), to)
    and has_grass_around(to, terrain, pasture)
    and @trail.return_time() + 2 * terrain.step_time(@cell(), to) + chewing_ticks + @caution
      <= night_left
}

pub fn Hippo.tick(
  edit self,
  wish: Wish,
  night_left: NightLeft,
  terrain: Terrain,
  edit pasture: Pasture,
) {
  proved require @can_get_home(terrain, night_left + 1)
  claim never panics except [total.add]
  claim @can_get_home(terrain, night_left) and @rests_where_it_fits(terrain)

  // It heads back at the very tick when the night only just covers the return time that it
  // remembers, and forages until then.
  spec is_time = night_left == old @trail.return_time() + old @caution
  claim if old @activity == :foraging {
    @activity == (if is_time { :homeward } else { :foraging })
  }

  claim if old @activity == :homeward and @activity != :homeward {
    @activity == :resting and old @cell() == old @trail.home()
  }

  // No rule is kept by doing nothing. A hippo that fits comes to rest, and sets out if it likes,
  // and one that's out takes any step that it has the time for.
  claim if old @is_ready() and old @activity is :resting | :wading and old @fits(terrain, @cell()) {
    sets_out = old @activity == :resting and wish == :set_out and night_left > @caution
    @activity == (if sets_out { :foraging } else { :resting })
  }

  claim if old @is_ready() and @activity == :foraging and wish is :walk(to) {
    has_time =
      old @trail.return_time() + 2 * terrain.step_time(old @cell(), to) + @caution <= night_left
    if are_neighbors(old @cell(), to) and has_time { @cell() == to and @move.gait == :walking }
  }

  // It never chews on nothing, and does eat if it wishes to graze where it can.
  claim if old @is_ready() and @move.gait == :grazing { @belly > old @belly }
  claim if old @is_ready() and old @activity == :foraging and wish is :graze(to) {
    if (old self).can_graze(to, night_left, terrain, old pasture) { @belly > old @belly }
  }

  // It goes on its own feet, and finishes each move before it begins another.
  claim @cell() == old @cell() or are_neighbors(@cell(), old @cell())
  claim if old @is_ready() {
    @move.from == old @cell()
      and @move.ticks_left == @move.ticks
      and (@move.gait == :standing) == (@cell() == old @cell())
  } else {
    @move == Move { ..old @move, ticks_left: old @move.ticks_left - 1 } and @trail == old @trail
  }

  // A step out takes what the ground asks, and is remembered as that, unless it's to a new home.
  claim if @activity == :foraging and @trail != old @trail {
    chewing = if @move.gait == :grazing { chewing_ticks } else { 0 }
    @move.ticks == terrain.step_time(old @cell(), @cell()) + chewing
      and (@trail.marks.size == 1 or @trail.is_step_on_from(old @trail, terrain))
  }

  // A step back is the last that it remembers, and takes just as long as it remembers.
  claim if @activity == :homeward and old @is_ready() and old @trail.return_time() > 0 {
    @trail.is_start_of(old @trail)
      and @trail.marks.size == old @trail.marks.size - 1
      and @move.ticks == old @trail.return_time() - @trail.return_time()
  }

  claim if old @trail.can_be_walked(terrain) { @trail.can_be_walked(terrain) }

  // It carries just what it has eaten, and only eats while it grazes.
  claim @belly == old @belly or (@activity == :foraging and @move.gait == :grazing)
  claim pasture.eaten - old pasture.eaten == old pasture.grass.sum() - pasture.grass.sum()
  claim @belly - old @belly == pasture.eaten - old pasture.eaten
  claim pasture.dropped == old pasture.dropped and pasture.dung == old pasture.dung
  claim is_cropped_around(@cell(), terrain, old pasture, pasture)

  if @is_ready() {
    @activity = @next_activity(wish, night_left, terrain)
    match @activity {
      :resting | :wading => @potter(wish, terrain)
      :foraging => @forage(wish, night_left, terrain, edit pasture)
      :homeward => @head_home()
    }
  } else {
    @move.ticks_left -= 1
    still_fits = @fits(terrain, @cell()) and @fits(terrain, @move.from)
    if @activity == :resting and not still_fits { @activity = :wading }
  }
}

fn Hippo.next_activity(self, wish: Wish, night_left: NightLeft, terrain: Terrain) -> Activity {
  match @activity {
    :foraging => if @time_to_spare(night_left) > 0 { :foraging } else { :homeward }
    :homeward if @trail.return_time() > 0 => :homeward
    :resting if wish == :set_out and @can_set_out(night_left, terrain) => :foraging
    else => if @fits(terrain, @cell()) { :resting } else { :wading }
  }
}

fn Hippo.can_set_out(self, night_left: NightLeft, terrain: Terrain) -> Bool {
  @time_to_spare(night_left) > 0 and @fits(terrain, @trail.home())
}

// The ticks until it would have to turn back from where it is.
pub fn Hippo.time_to_spare(self, night_left: NightLeft) -> Int {
  night_left - @trail.return_time() - @caution
}

// A hippo that isn't out for the night is at home wherever it is.
fn Hippo.potter(edit self, wish: Wish, terrain: Terrain) {
  @begin(:standing, pause_ticks)
  :move_in(to) = wish else return
  if are_neighbors(@cell(), to) and (@activity == :wading or @fits(terrain, to)) {
    @begin(:walking, terrain.step_time(@cell(), to))
    @trail = Trail(to)
  }
}

// A step costs its time twice, once now and once on the way back. If the hippo can't afford that,
// it stands where it is.
fn Hippo.forage(
  edit self,
  wish: Wish,
  night_left: NightLeft,
  terrain: Terrain,
  edit pasture: Pasture,
) {
  proved require @activity == :foraging and @time_to_spare(night_left) > 0

  spare = @time_to_spare(night_left)
  @begin(:standing, min(pause_ticks, spare))
  (to, gait) = match wish {
    :walk(cell) | :move_in(cell) => (cell, Gait.walking)
    :graze(cell) => (cell, Gait.grazing)
    :wait | :set_out => return
  }

  step = terrain.step_time(@cell(), to)
  ticks = if gait == :grazing { step + chewing_ticks } else { step }
  if not are_neighbors(@cell(), to) or ticks + step > spare { return }

  // Another hippo has got there first. A tick's pause stops the two from keeping in step.
  if gait == :grazing and mouthful(to, terrain, pasture) == 0 { return @begin(:standing, 1) }

  @begin(gait, ticks)
  if wish is :move_in(_) and @fits(terrain, to) {
    @trail = Trail(to)
  } else {
    @trail.extend(to, terrain)
  }

  if gait == :grazing {
    @belly = total.add(@belly, crop_around(to, terrain, edit pasture))
  }
}

// It walks back at the pace that it remembers.
fn Hippo.head_home(edit self) {
  if @trail.return_time() == 0 { return @begin(:standing, 1) }
  from = @cell()
  ticks = @trail.retrace()
  @move = Move { gait: :walking, from, ticks, ticks_left: ticks }
}

fn Hippo.begin(edit self, gait: Gait, ticks: Ticks) {
  @move = Move { gait, from: @cell(), ticks, ticks_left: ticks }
}

// The cells beside it where it would get a mouthful, and has the time to.
pub fn Hippo.places_to_graze(
  self,
  night_left: NightLeft,
  terrain: Terrain,
  pasture: Pasture,
) -> List<Cell> {
  claim every to in result { @can_graze(to, night_left, terrain, pasture) }
  claim every to in grid.neighbors_of(@cell()) {
    if @can_graze(to, night_left, terrain, pasture) { result.has(to) }
  }

  grid.neighbors_of(@cell()).filter(to => {
    mouthful(to, terrain, pasture) > 0
      and 2 * terrain.step_time(@cell(), to) + chewing_ticks <= @time_to_spare(night_left)
  })
}

// The appeal of all that a hippo would crop by grazing here.
pub fn mouthful(center: Cell, terrain: Terrain, pasture: Pasture) -> Int {
  claim (result > 0) == has_grass_around(center, terrain, pasture)

  within_reach.sum(offset => match grid.shifted(center, offset) {
    some(cell) if terrain.depth(cell) <= 0 => pasture.appeal(cell)
    else => 0
  })
}

fn crop_around(center: Cell, terrain: Terrain, edit pasture: Pasture) -> Size {
  claim pasture.eaten == old pasture.eaten + result and pasture.dropped == old pasture.dropped
  claim result == old pasture.grass.sum() - pasture.grass.sum()
  claim pasture.dung == old pasture.dung
  claim is_cropped_around(center, terrain, old pasture, pasture)
  claim if has_grass_around(center, terrain, old pasture) { result > 0 }

  var meal: Size = 0
  for offset in within_reach {
    if grid.shifted(center, offset) is some(cell) { meal += pasture.bite(terrain, cell) }
  }

  meal
}

// It drops a sixth of what it's carrying, where it stands.
pub fn Hippo.drop_dung(edit self, edit pasture: Pasture) {
  claim @belly + pasture.dropped == old @belly + old pasture.dropped
  claim if old @belly > 0 { @belly < old @belly }
  claim every cell: Cell {
    pasture.dung[cell] - old pasture.dung[cell]
      == (if cell == @move.from { old @belly - @belly } else { 0 })
  }

  amount = @belly.ceil_div(6)
  @belly -= amount
  pasture.drop_dung(@move.from, amount)
}

// A calf grows in its sleep, if it will still fit where it lies.
pub fn Hippo.grow(edit self, terrain: Terrain) {
  taller = min(@height + daily_growth, adult_height)
  will_fit = terrain.can_hold(@cell(), taller) and terrain.can_hold(@move.from, taller)
  if @activity == :resting and will_fit { @height = taller }
}
