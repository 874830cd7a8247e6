import ./fixtures { at, lawn_with_pools }

test "only water that feet have let in counts as channel" {
  var terrain = Terrain(lawn_with_pools([at(20, 20)]))
  expect flooded_by_feet(terrain) == 0
  for _ in 0..4 {
    for x in 40..50 { terrain.tread(at(x, 50)) }
  }

  expect flooded_by_feet(terrain) == 10
}

expect Census(Wetland(1)) == Census { now: Calendar { tick: 440 }, hippos: 26 }
