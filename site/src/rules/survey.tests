import ./fixtures { at, lawn }
import ./landscape { Landscape }

test "no cell can be reached sooner by way of a neighbor, and each route takes the time given" {
  terrain = Terrain(Landscape(3))
  start = each(at(0, 0), at(80, 40), at(159, 60))
  survey = Survey(terrain, [start], 400)
  for cell in survey.reached {
    for offset in grid.neighbors {
      next = grid.shifted(cell, offset) else continue
      by_way_of_cell = survey.time_to(cell) + terrain.step_time(cell, next)
      expect by_way_of_cell > 400 or survey.time_to(next) <= by_way_of_cell
    }

    var here = start, time = 0
    for next in reverse survey.route_to(cell) {
      expect grid.are_neighbors(here, next)
      (here, time) = (next, time + terrain.step_time(here, next))
    }

    expect here == cell and time == survey.time_to(cell) <= 400
  }
}

test "a route goes out of its way to use a channel" {
  var terrain = Terrain(lawn())
  (start, goal) = (at(20, 45), at(59, 45))
  expect Survey(terrain, [start], 900).route_to(goal).has(at(40, 45))

  for _ in 0..30 {
    for x in 20..60 { terrain.tread(at(x, 50)) }
  }

  expect Survey(terrain, [start], 900).route_to(goal).has(at(40, 50))
}
