// A calf has just one wish, which is to be with its mother. It still keeps its own trail, and turns
// for home by its own reckoning.
import ./calendar { NightLeft }
import ./grid { Cell, are_neighbors, distance_squared }
import ./hippo { Hippo, Wish, mouthful }
import ./pasture { Pasture }
import ./terrain { Terrain }

// The squared distance, in cells, that counts as being at her side.
const close = 5

// Two homes are in different pools if the squared distance between them is more than this.
const same_pool = 100

// A calf that can't get to its mother's pool tonight keeps this many ticks for eating.
const supper_ticks = 200

// This is none when it has to fend for itself, as a grown hippo would.
pub fn wish(
  calf: Hippo,
  mother: Hippo,
  night_left: NightLeft,
  terrain: Terrain,
  pasture: Pasture,
) -> Wish? {
  claim if result is some(:graze(cell)) { calf.can_graze(cell, night_left, terrain, pasture) }

  is_close = distance_squared(calf.cell(), mother.cell()) <= close
  is_parted = distance_squared(calf.trail.home(), mother.trail.home()) > same_pool
  match calf.activity {
    :resting if mother.activity == :foraging => :set_out
    :resting if is_close => :wait
    :resting => :move_in(step_toward(mother.trail.home(), calf.cell(), terrain))
    :foraging if is_parted => rejoin(calf, mother, night_left, terrain)
    :foraging if is_close and mother.move.gait == :grazing =>
      graze_beside(calf, mother, night_left, terrain, pasture)
    :foraging if is_close and mother.move.gait == :standing => :wait
    :foraging => tag_along(calf, mother, terrain)
    :homeward => :wait
    :wading => none
  }
}

// It makes for her pool, and moves into any on the way. If it has to stop short, it has still worn
// a path, which takes it farther the next night.
fn rejoin(calf: Hippo, mother: Hippo, night_left: NightLeft, terrain: Terrain) -> Wish? {
  (pool, spare) = (mother.trail.home(), calf.time_to_spare(night_left))
  goes_on = spare > supper_ticks or can_reach(pool, calf.cell(), spare, terrain)
  if goes_on { :move_in(step_toward(pool, calf.cell(), terrain)) } else { none }
}

// Until it's there, each step costs its time twice.
fn can_reach(goal: Cell, from: Cell, ticks: Int, terrain: Terrain) -> Bool {
  var cell = from, left = ticks
  while left >= 0 {
    decreases left

    if cell == goal { return true }
    next = step_toward(goal, cell, terrain)
    (cell, left) = (next, left - 2 * terrain.step_time(cell, next))
  }

  false
}

// It takes the best mouthful at her side, or else any that's a step away.
fn graze_beside(
  calf: Hippo,
  mother: Hippo,
  night_left: NightLeft,
  terrain: Terrain,
  pasture: Pasture,
) -> Wish {
  best = calf.places_to_graze(night_left, terrain, pasture).max_by(cell => {
    (distance_squared(cell, mother.cell()) <= close, mouthful(cell, terrain, pasture))
  })

  if best is some(cell) { :graze(cell) } else { :wait }
}

// It walks in her footsteps, and makes for the nearest of them if it has strayed.
fn tag_along(calf: Hippo, mother: Hippo, terrain: Terrain) -> Wish {
  footsteps = mother.trail.marks.map(mark => mark.cell)
  nearest = footsteps.min_by(cell => distance_squared(cell, calf.cell())) else mother.cell()
  next = footsteps.last_where(cell => are_neighbors(cell, calf.cell()))
    else step_toward(nearest, calf.cell(), terrain)

  if distance_squared(next, mother.trail.home()) <= close { :move_in(next) } else { :walk(next) }
}

// It goes a little out of its way for easier going.
fn step_toward(goal: Cell, from: Cell, terrain: Terrain) -> Cell {
  choices = grid.neighbors_of(from)
  choices.min_by(
    to => F32(distance_squared(to, goal)).sqrt() + F32(terrain.step_time(from, to)) / 80
  ) else from
}
