// The quickest ways across the plain. Everyone takes these, and each passage makes them quicker, so
// separate paths merge into trunks.
import ./grid { Cell, cell_count }
import ./terrain { Terrain }

const unreached = u16.max_value()

// The cells still to be walked, with the next one last.
pub type Route = List<Cell>

// `reached` has the cells that were found, from the nearest to the farthest.
pub type Survey { pub readonly reached: List<Cell> = [], times: List<u16>, came_from: List<u16> }
  where times.size == cell_count and came_from.size == cell_count
  claim every cell in @reached { @times[cell] != unreached }
  // Each cell was reached from a neighbor that's nearer, so the way back always ends at a start.
  claim every cell: Cell {
    if 0 < @times[cell] < unreached {
      from = Int(@came_from[cell])
      from < cell_count and grid.are_neighbors(from, cell) and @times[from] < @times[cell]
    }
  }

pub spec fn Survey.has_found(self, cell: Cell) -> Bool { @times[cell] != unreached }

// Finds every cell that's within `limit` ticks of one of the starts. This is Dijkstra's search,
// with a list of cells for each tick in place of a heap.
pub fn Survey.new(terrain: Terrain, starts: [Cell], limit: Size) -> Survey {
  require limit < unreached
  claim every start in starts { result.has_found(start) }
  claim never panics
  claim terminates

  var survey = Survey {
    times: List.filled(cell_count, unreached),
    came_from: List.filled(cell_count, u16(0)),
  }

  var arrivals = List.filled(limit + 1, List<Cell>())
  for start in starts { survey.times[start] = 0 }
  arrivals[0].extend(starts)

  for time in 0..=limit {
    while arrivals[time].pop() is some(cell) {
      decreases arrivals[time].size

      if survey.time_to(cell) == time { survey.visit(cell, terrain, edit arrivals) }
    }
  }

  survey
}

fn Survey.visit(edit self, cell: Cell, terrain: Terrain, edit arrivals: [List<Cell>]) {
  proved require @times[cell] < arrivals.size <= unreached
  claim every other: Cell { @times[other] <= old @times[other] }
  claim arrivals[Int(old @times[cell])] == old arrivals[Int(@times[cell])]

  @reached.push(cell)
  for offset in grid.neighbors {
    next = grid.shifted(cell, offset) else continue
    if @times[next] <= @times[cell] { continue }
    time = @time_to(cell) + terrain.step_time(cell, next)
    if time < arrivals.size and time < @times[next] {
      (@times[next], @came_from[next]) = (u16(time), u16(cell))
      arrivals[time].push(next)
    }
  }
}

// For a cell that wasn't reached, this is far longer than any night.
pub fn Survey.time_to(self, cell: Cell) -> Int { @times[cell] }

pub fn Survey.route_to(self, goal: Cell) -> Route {
  require @times[goal] != unreached
  claim never panics
  claim terminates

  var route = List<Cell>(), cell = goal
  while @times[cell] > 0 {
    decreases @times[cell]

    route.push(cell)
    cell = @came_from[cell]
  }

  route
}
