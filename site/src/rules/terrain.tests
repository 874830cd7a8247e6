import ./fixtures { at, lawn }

fn walk_east(edit terrain: Terrain, times: Int) {
  for _ in 0..times {
    for x in 20..60 { terrain.tread(at(x, 50)) }
  }
}

test "a path is quicker than grass, and quicker still once it floods" {
  var terrain = Terrain(lawn())
  (here, next) = (at(40, 50), at(41, 50))
  expect terrain.step_time(here, next) == 19 and terrain.step_time(here, at(41, 51)) == 27

  walk_east(edit terrain, 3)
  expect terrain.depth(here) < 0 and terrain.step_time(here, next) == 13

  walk_east(edit terrain, 20)
  expect terrain.depth(here) >= swimming_depth and terrain.step_time(here, next) == 7
}

test "a lane stays narrow and shallow, however much it's used" {
  var terrain = Terrain(lawn())
  walk_east(edit terrain, 300)
  expect terrain.depth(at(40, 50)) == 750
  expect terrain.wear(at(40, 48)) == 0 and terrain.wear(at(40, 52)) == 0
}

test "high water floods a path that was dry" {
  var terrain = Terrain(lawn())
  walk_east(edit terrain, 3)
  terrain.level = 130
  expect terrain.depth(at(40, 50)) > 0 and terrain.depth(at(40, 53)) < 0
}

test "an abandoned channel outlasts an abandoned path, but both heal in the end" {
  var path = Terrain(lawn()), channel = Terrain(lawn())
  walk_east(edit path, 3)
  walk_east(edit channel, 30)
  for _ in 0..60 {
    path.heal()
    channel.heal()
  }

  expect path.bed == lawn().heights and channel.depth(at(40, 50)) > swimming_depth
  for _ in 0..800 { channel.heal() }
  expect channel.bed == lawn().heights
}
