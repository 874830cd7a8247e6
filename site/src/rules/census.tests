import ./fixtures { at, lawn_with_pools }
import ./grid

test "only water that feet have let in counts as channel" {
  var terrain = Terrain(lawn_with_pools([at(20, 20)]))
  expect flooded_by_feet(terrain) == 0
  for _ in 0..4 {
    for x in 40..50 { terrain.tread(at(x, 50)) }
  }

  expect flooded_by_feet(terrain) == 10
}

expect Census(Wetland(1)) == Census { now: Calendar { tick: 440 }, hippos: 26 }

test "the tallies agree with a count by hand, and a fork isn't a pool until it covers a hippo" {
  set_time_limit(5m)
  var wetland = Wetland(1), most_pools = 0, most_unfinished = 0
  while wetland.now.day < 12 {
    for _ in 0..200 { wetland.tick() }
    (census, terrain) = (Census(wetland), wetland.terrain)
    channels = grid.all_cells()
      .count(cell => terrain.depth(cell) > 0 and terrain.depth(cell) <= terrain.wear(cell))
    pools = terrain.junctions.count(cell => terrain.depth(cell) >= 1400)
    expect census.channel_area == channels and census.new_pools == pools
    most_pools = max(most_pools, pools)
    most_unfinished = max(most_unfinished, terrain.junctions.size - pools)
  }

  expect most_pools > 0 and most_unfinished > 0
}
