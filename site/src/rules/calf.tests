import ./fixtures { at, lawn_with_pools }
import ./hippo { adult_height, newborn_height }

// A hippo that has walked out of the pool at (40, 50), and ended with this wish.
fn out_at_pasture(height: hippo.Height, last: Wish, terrain: Terrain) -> Hippo {
  var walker = Hippo(at(40, 50), height, 10), pasture = Pasture(terrain)
  var wishes: List<Wish> = [:wait, :set_out], night_left = 1600
  for x in 41..50 { wishes.push(:walk(at(x, 50))) }
  for next in wishes + [last] {
    loop {
      night_left -= 1
      walker.tick(next, night_left, terrain, edit pasture)
      if walker.is_ready() { break }
    }
  }

  walker
}

test "a calf beside its grazing mother eats any grass that's a step away, and never chews stubble" {
  terrain = Terrain(lawn_with_pools([at(40, 50)]))
  mother = out_at_pasture(adult_height, :graze(at(50, 49)), terrain)
  calf = out_at_pasture(newborn_height, :walk(at(50, 51)), terrain)
  (x, y) = (each(-3..=3), each(-3..=3))
  tuft = at(50 + x, 51 + y)
  var pasture = Pasture(terrain)
  for cell in grid.around(calf.cell(), 5).filter(cell => cell != tuft) {
    _ = pasture.bite(terrain, cell)
  }

  wished = wish(calf, mother, 1200, terrain, pasture)
  if x.abs() <= 2 and y.abs() <= 2 {
    expect wished is some(:graze(cell)) and distance_squared(cell, tuft) <= 2
  } else {
    expect wished == some(Wish.wait)
  }
}
