// What a hippo remembers of its way home.
import bytes { Bytes }
import ./calendar { night_ticks }
import ./grid { Cell, are_neighbors }
import ./terrain { StepTime, Terrain, slowest_step }

// A place along the way, and the ticks that it takes to get home from there.
pub data Mark { cell: Cell, time: Size }

// The first mark is home, and the last is where the hippo is.
pub type Trail { pub readonly marks: List<Mark> } where marks.size > 0
  claim @marks[0].time == 0
  // The trail has no gaps, and every step of it takes time.
  claim every i in 1..@marks.size { is_one_step(@marks[i - 1], @marks[i]) }
  claim every i, mark in @marks { i <= mark.time <= i * slowest_step }

pub Trail is Bytes

spec fn is_one_step(near: Mark, far: Mark) -> Bool {
  are_neighbors(near.cell, far.cell) and 1 <= far.time - near.time <= slowest_step
}

// This trail is `earlier`, or the start of it, with every time as it was.
pub spec fn Trail.is_start_of(self, earlier: Trail) -> Bool {
  @marks.size <= earlier.marks.size and every i, mark in @marks { mark == earlier.marks[i] }
}

// This trail is the start of `earlier` and one new step, which takes just what the ground asks.
pub spec fn Trail.is_step_on_from(self, earlier: Trail, terrain: Terrain) -> Bool {
  last = @marks.size - 1
  1 <= last <= earlier.marks.size
    and every i in 0..last { @marks[i] == earlier.marks[i] }
    and @marks[last].time
      == @marks[last - 1].time + terrain.step_time(@marks[last - 1].cell, @end())
}

// No step back is remembered as quicker than the ground now allows.
pub spec fn Trail.can_be_walked(self, terrain: Terrain) -> Bool {
  every i in 1..@marks.size {
    terrain.step_time(@marks[i].cell, @marks[i - 1].cell) <= @marks[i].time - @marks[i - 1].time
  }
}

pub proof fn stays_walkable(trail: Trail, earlier: Terrain, later: Terrain) {
  require trail.can_be_walked(earlier) and later.is_worn_from(earlier)
  claim trail.can_be_walked(later)

  prove every i in 1..trail.marks.size {
    (far, near) = (trail.marks[i], trail.marks[i - 1])
    later.step_time(far.cell, near.cell) <= far.time - near.time
  } by {
    terrain.wear_never_slows(earlier, later, trail.marks[i].cell, trail.marks[i - 1].cell)
  }
}

pub fn Trail.new(home: Cell) -> Trail { Trail { marks: [Mark { cell: home, time: 0 }] } }

pub fn Trail.home(self) -> Cell { @marks[0].cell }

pub fn Trail.end(self) -> Cell { @marks[@marks.size - 1].cell }

pub fn Trail.return_time(self) -> Size { @marks[@marks.size - 1].time }

// Adds a step. If that comes back beside an earlier part of the trail, the detour is forgotten.
pub fn Trail.extend(edit self, to: Cell, terrain: Terrain) {
  require are_neighbors(@end(), to)
  proved require @return_time() <= night_ticks
  claim @end() == to and @home() == old @home()
  claim @is_step_on_from(old self, terrain)
  claim @return_time() <= old @return_time() + terrain.step_time(old @end(), to)

  var joint = @marks.size - 1
  if @marks.find_where(mark => are_neighbors(mark.cell, to)) is some(earlier) {
    if @marks[earlier].next(to, terrain).time < @marks[joint].next(to, terrain).time {
      joint = earlier
    }
  }

  mark = @marks[joint].next(to, terrain)
  @marks.truncate(joint + 1)
  @marks.push(mark)
}

fn Mark.next(self, to: Cell, terrain: Terrain) -> Mark {
  proved require @time <= night_ticks * slowest_step

  Mark { cell: to, time: @time + terrain.step_time(@cell, to) }
}

// Takes one step back toward home, and returns how long that takes.
pub fn Trail.retrace(edit self) -> StepTime {
  proved require @return_time() > 0
  claim @return_time() == old @return_time() - result
  claim are_neighbors(@end(), old @end()) and @home() == old @home()
  claim @is_start_of(old self) and @marks.size == old @marks.size - 1

  before = @return_time()
  @marks.truncate(@marks.size - 1)
  before - @return_time()
}
