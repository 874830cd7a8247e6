// What a hippo would like to do next. Nothing here can break a rule, since hippo.stet has the last
// word on every wish.
import bytes { Bytes }
import shading
import ./calendar { NightLeft, night_ticks }
import ./calf
import ./dice { Dice }
import ./grid { Cell, Offset }
import ./hippo { Hippo, Wish, chewing_ticks, mouthful }
import ./landscape
import ./pasture { Pasture }
import ./survey { Route, Survey }
import ./terrain { Terrain }

// The squared distance, in cells, that a hippo likes to keep from the others in a pool.
const elbow_room = 9

// A hippo will go a long way for good grass, as long as it has this many ticks to eat it.
const full_meal = 550

// A hippo judges a patch of grass by these cells of it.
const tasting: List<Offset> = [
  Offset { x: 0, y: 0 },
  Offset { x: 2, y: 1 },
  Offset { x: -1, y: 2 },
  Offset { x: -2, y: -1 },
  Offset { x: 1, y: -2 },
]

// `others` has the home of every other grown hippo, and `mother` is none once a hippo is grown.
pub data Surroundings {
  terrain: read Terrain,
  pasture: read Pasture,
  others: List<Cell>,
  mother: read Hippo?,
  night_left: NightLeft,
}

// `mother` is her number in the herd.
pub type Instinct { pub readonly mother: Size?, dice: Dice, route: Route = [] }

pub Instinct is Bytes

pub fn Instinct.new(seed: u32, mother: Size?) -> Instinct { Instinct { mother, dice: Dice(seed) } }

pub fn Instinct.wish(edit self, hippo: Hippo, around: Surroundings) -> Wish {
  claim never panics
  claim terminates

  // No hippo, grown or not, wishes to chew on nothing.
  claim if result is :graze(cell) {
    hippo.can_graze(cell, around.night_left, around.terrain, around.pasture)
  }

  // A grown one that's out, and isn't on its way somewhere, grazes if there's grass a step away.
  spec can_eat = any cell in grid.neighbors_of(hippo.cell()) {
    hippo.can_graze(cell, around.night_left, around.terrain, around.pasture)
  }

  spec has_arrived = old @route.is_empty() or old @route == [hippo.cell()]
  claim if hippo.activity == :foraging and around.mother is none and has_arrived and can_eat {
    result is :graze(_)
  }

  if @route.last() == hippo.cell() { _ = @route.pop() }
  if hippo.activity is :resting | :homeward { @route.clear() }
  if around.mother is some(mother)
      and calf.wish(hippo, mother, around.night_left, around.terrain, around.pasture)
        is some(wish) {
    // A route that it took while fending for itself no longer starts from where it is.
    @route.clear()
    return wish
  }

  // One that no longer fits where it lies is about to wade, and mustn't take a route to pasture.
  can_leave = around.night_left > night_ticks / 2 and hippo.fits(around.terrain, hippo.cell())
  match hippo.activity {
    :resting if can_leave and @dice.below(3) == 0 => @set_out(hippo, around)
    :resting => @wallow(hippo, around)
    :foraging => @forage(hippo, around)
    :homeward => :wait
    :wading => @seek_water(hippo, around)
  }
}

fn Instinct.set_out(edit self, hippo: Hippo, around: Surroundings) -> Wish {
  mood = shading.vec2(@dice.between(0, 100), @dice.between(0, 100))
  has_sweet_tooth = @dice.below(2) == 0 and around.pasture.has_sweet_grass()
  scent = if has_sweet_tooth { follow_scent(hippo.cell(), around, mood) } else { none }
  @route = scent else find_pasture(hippo.cell(), around, mood)
  :set_out
}

// Sweet grass can be smelled from twice as far as a hippo can go and return. One that has to turn
// back has still worn a path, which takes it farther the next night.
fn follow_scent(start: Cell, around: Surroundings, mood: shading.Vec2) -> Route? {
  survey = Survey(around.terrain, [start], around.night_left)
  sweet = survey.reached.filter(cell => around.pasture.smells_sweet(cell))
  survey.route_to(
    try sweet.max_by(cell => fancy(cell, mood) / F32(survey.time_to(cell) + full_meal))
  )
}

// Looks for thick grass, with time left over to eat it.
fn find_pasture(start: Cell, around: Surroundings, mood: shading.Vec2) -> Route {
  survey = Survey(around.terrain, [start], around.night_left / 2)
  goal = survey.reached.max_by(cell => {
    grazing_time = min(around.night_left - 2 * survey.time_to(cell), full_meal)
    richness(cell, around.pasture).powi(3) * F32(grazing_time) * fancy(cell, mood)
  })

  survey.route_to(goal else start)
}

fn richness(center: Cell, pasture: Pasture) -> F32 {
  F32(tasting.sum(offset => grid.shifted(center, offset).map(cell => pasture.appeal(cell)) else 0))
}

// Each hippo fancies different parts of the plain each night, or they'd all choose the same patch.
fn fancy(cell: Cell, mood: shading.Vec2) -> F32 {
  0.4 + shading.noise(landscape.center_of(cell) * 0.08 + mood)
}

// It follows its route to the end, and from there it follows its mouth. If that finds nothing, it
// takes a new route.
fn Instinct.forage(edit self, hippo: Hippo, around: Surroundings) -> Wish {
  if @route.is_empty() {
    places = hippo.places_to_graze(around.night_left, around.terrain, around.pasture)
    best = @best_of(places, 900, cell => F32(mouthful(cell, around.terrain, around.pasture)))
    if best is some(cell) { return :graze(cell) }
    @route = find_more_grass(hippo, around)
  }

  next = @route.last() else return :wait
  is_good_home = hippo.fits(around.terrain, next) and crowding(next, around) == 0
  if is_good_home { :move_in(next) } else { :walk(next) }
}

// The route ends a step short, since a hippo grazes as it steps. Going back along its own trail
// costs it nothing, so it takes a step that way if the only grass in range is from there.
fn find_more_grass(hippo: Hippo, around: Surroundings) -> Route {
  range = Size.of((hippo.time_to_spare(around.night_left) - chewing_ticks) / 2) else return []
  survey = Survey(around.terrain, [hippo.cell()], range)
  if nearest_grass(survey, around) is some(goal) { return survey.route_to(goal)[1..] }

  footsteps = hippo.trail.marks.map(mark => mark.cell)
  [.., behind, _] = footsteps else return []
  along_trail = Survey(around.terrain, footsteps, range)
  if nearest_grass(along_trail, around) is none { [] } else { [behind] }
}

fn nearest_grass(survey: Survey, around: Surroundings) -> Cell? {
  survey.reached.first_where(cell => {
    survey.time_to(cell) > 0 and mouthful(cell, around.terrain, around.pasture) > 0
  })
}

// It mostly lies still, but shifts for a bit of room, or to keep clear of the shallows.
fn Instinct.wallow(edit self, hippo: Hippo, around: Surroundings) -> Wish {
  here = comfort(hippo.cell(), hippo, around)
  next = @best_of(grid.neighbors_of(hippo.cell()), 1, cell => comfort(cell, hippo, around))
    else hippo.cell()
  restlessness: F32 = if @dice.below(6) == 0 { 0.5 } else { 0 }
  if comfort(next, hippo, around) + restlessness > here { :move_in(next) } else { :wait }
}

fn comfort(cell: Cell, hippo: Hippo, around: Surroundings) -> F32 {
  if not hippo.fits(around.terrain, cell) { return -1000 }
  clearance = min(around.terrain.depth(cell) - hippo.height, 150)
  F32(clearance) / 50 - F32(crowding(cell, around))
}

fn crowding(cell: Cell, around: Surroundings) -> Int {
  around.others.sum(home => max(elbow_room - grid.distance_squared(cell, home), 0))
}

// It makes for the nearest place where it fits, however crowded, and looks for elbow room later.
fn Instinct.seek_water(edit self, hippo: Hippo, around: Surroundings) -> Wish {
  if @route.is_empty() and not hippo.fits(around.terrain, hippo.cell()) {
    survey = Survey(around.terrain, [hippo.cell()], grid.columns * terrain.slowest_step)
    refuge = survey.reached.first_where(cell => hippo.fits(around.terrain, cell))
    @route = survey.route_to(refuge else hippo.cell())
  }

  if @route.last() is some(next) { :move_in(next) } else { :wait }
}

// The cell with the best score, after up to `luck` has been added to each.
fn Instinct.best_of(edit self, cells: [Cell], luck: F32, score: fn(Cell) -> F32) -> Cell? {
  claim if result is some(cell) { cells.has(cell) } else { cells.is_empty() }

  cells.max_by(cell => score(cell) + @dice.between(0, luck))
}
