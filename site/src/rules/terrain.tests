import ./fixtures { at, lawn }
import ./landscape

fn walk_east(edit terrain: Terrain, times: Int) {
  for _ in 0..times {
    for x in 20..60 { terrain.tread(at(x, 50)) }
  }
}

test "a path is quicker than grass, and quicker still once it floods" {
  var terrain = Terrain(lawn())
  (here, next) = (at(40, 50), at(41, 50))
  expect terrain.step_time(here, next) == 16 and terrain.step_time(here, at(41, 51)) == 22

  walk_east(edit terrain, 2)
  expect terrain.depth(here) < 0 and terrain.step_time(here, next) == 9

  walk_east(edit terrain, 20)
  expect terrain.depth(here) >= swimming_depth and terrain.step_time(here, next) == 5
}

test "a lane stays narrow and shallow, however much it's used" {
  var terrain = Terrain(lawn())
  walk_east(edit terrain, 300)
  expect terrain.depth(at(40, 50)) == 750 and terrain.junctions.is_empty()
  expect terrain.wear(at(40, 48)) == 0 and terrain.wear(at(40, 52)) == 0
}

test "high water floods a path that was dry" {
  var terrain = Terrain(lawn())
  walk_east(edit terrain, 2)
  terrain.level = 130
  expect terrain.depth(at(40, 50)) > 0 and terrain.depth(at(40, 53)) < 0
}

test "an abandoned channel outlasts an abandoned path, but both heal in the end" {
  var path = Terrain(lawn()), channel = Terrain(lawn())
  walk_east(edit path, 2)
  walk_east(edit channel, 30)
  for _ in 0..70 {
    path.heal()
    channel.heal()
  }

  expect path.bed == lawn().heights and channel.depth(at(40, 50)) > swimming_depth
  for _ in 0..800 { channel.heal() }
  expect channel.bed == lawn().heights
}

fn walk_fork(edit terrain: Terrain, x: Int) {
  for _ in 0..25 {
    walk_east(edit terrain, 1)
    for y in 30..50 { terrain.tread(at(x, y)) }
  }
}

test "a busy junction becomes a pool that covers a hippo, and its arms don't" {
  var terrain = Terrain(lawn())
  walk_fork(edit terrain, 40)
  expect terrain.junctions.size == 1
    and grid.distance_squared(terrain.junctions[0], at(40, 50)) <= 2
  expect terrain.depth(at(40, 50)) >= 1400 and terrain.depth(at(39, 52)) >= 1400
  expect [at(30, 50), at(50, 50), at(40, 40)].all(cell => terrain.depth(cell) == 750)

  // A second fork close by makes no second pool.
  walk_fork(edit terrain, 52)
  expect terrain.junctions.size == 1 and terrain.depth(at(52, 50)) == 750

  for _ in 0..2100 { terrain.heal() }
  expect terrain.junctions.is_empty() and terrain.bed == lawn().heights
}

test "a fork beside a lagoon makes no pool" {
  var land = lawn()
  land.lagoons = [landscape.Patch { center: landscape.center_of(at(40, 62)), radius: 7.5 }]
  var terrain = Terrain(land)
  walk_fork(edit terrain, 40)
  expect terrain.junctions.is_empty() and terrain.depth(at(40, 50)) == 750
}
