test "every lagoon is deep, and the land away from them is dry even at high water" {
  land = Landscape(each(1, 2, 3, 77, 4_000_000_000))
  for lagoon in land.lagoons { expect land.heights[cell_under(lagoon.center)] < -1000 }
  for cell, height in land.heights {
    if radii_from(land.lagoons, center_of(cell)) > 2.2 { expect height > 200 }
  }
}

test "islands stand high, and are hard to cross" {
  land = Landscape(1)
  expect land.islands.size > 10
  for island in land.islands {
    cell = cell_under(island.center)
    expect land.heights[cell] > 700 and land.roughness[cell] == 100
  }
}

expect Landscape(5) == Landscape(5) and Landscape(5).heights != Landscape(6).heights
expect cell_under(vec2(-4, 1.5)) == 160 and cell_under(center_of(777)) == 777
