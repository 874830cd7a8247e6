// The quickest ways across the plain. Everyone takes these, and each passage makes them quicker, so
// separate paths merge into trunks.
import ./grid { Cell, cell_count }
import ./terrain { Terrain }

const unreached = u16.max_value()

// The cells still to be walked, with the next one last.
pub type Route = List<Cell>

// `reached` has the cells that were found, from the nearest to the farthest.
pub type Survey { pub readonly reached: List<Cell> = [], times: List<u16>, came_from: List<u16> }

// Finds every cell that's within `limit` ticks of one of the starts. This is Dijkstra's search,
// with a list of cells for each tick in place of a heap.
pub fn Survey.new(terrain: Terrain, starts: [Cell], limit: Size) -> Survey {
  require limit < unreached

  var survey = Survey {
    times: List.filled(cell_count, unreached),
    came_from: List.filled(cell_count, u16(0)),
  }

  var arrivals = List.filled(limit + 1, List<Cell>())
  for start in starts { survey.times[start] = 0 }
  arrivals[0].extend(starts)

  for time in 0..=limit {
    while arrivals[time].pop() is some(cell) {
      if survey.time_to(cell) == time { survey.visit(cell, terrain, edit arrivals) }
    }
  }

  survey
}

fn Survey.visit(edit self, cell: Cell, terrain: Terrain, edit arrivals: [List<Cell>]) {
  @reached.push(cell)
  for offset in grid.neighbors {
    next = grid.shifted(cell, offset) else continue
    if @times[next] <= @times[cell] { continue }
    time = @time_to(cell) + terrain.step_time(cell, next)
    if time < arrivals.size and time < @times[next] {
      (@times[next], @came_from[next]) = (u16(time), u16(cell))
      arrivals[time].push(next)
    }
  }
}

// For a cell that wasn't reached, this is far longer than any night.
pub fn Survey.time_to(self, cell: Cell) -> Int { @times[cell] }

pub fn Survey.route_to(self, goal: Cell) -> Route {
  require @times[goal] != unreached

  var route = List<Cell>(), cell = goal
  while @times[cell] > 0 {
    route.push(cell)
    cell = @came_from[cell]
  }

  route
}
