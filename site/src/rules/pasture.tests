import ./fixtures { at, lawn, lawn_with_pools }

test "a bite leaves stubble, which grows back, and faster under dung" {
  terrain = Terrain(lawn())
  var pasture = Pasture(terrain)
  (plain, manured) = (at(5, 5), at(9, 9))
  expect pasture.bite(terrain, plain) == 920 and pasture.bite(terrain, manured) == 920
  expect pasture.bite(terrain, plain) == 0 and pasture.appeal(plain) == 0

  pasture.drop_dung(manured, 400)
  pasture.grow(terrain, 5)
  expect pasture.grass[plain] == 85 and pasture.grass[manured] == 95
  expect pasture.eaten == 1840 and pasture.dropped == 400
}

test "dung rots away entirely" {
  terrain = Terrain(lawn())
  var pasture = Pasture(terrain)
  pasture.drop_dung(at(9, 9), 100)
  for _ in 0..80 { pasture.grow(terrain, 1) }
  expect pasture.dung[at(9, 9)] == 0 and pasture.rotted == 100
}

test "nothing grows in a pool or on a bare path" {
  var terrain = Terrain(lawn_with_pools([at(20, 20)]))
  var pasture = Pasture(terrain)
  for _ in 0..6 { terrain.tread(at(40, 40)) }
  pasture.grow(terrain, 5)
  expect pasture.grass[at(20, 20)] == 0 and pasture.grass[at(40, 40)] == 0
  expect pasture.grass[at(50, 50)] == tallest_grass
}

test "sweet grass is twice as tempting, is back in a day, and is used up in six meals" {
  terrain = Terrain(lawn_with_pools([at(20, 20)]))
  var pasture = Pasture(terrain)
  pasture.sow(terrain, at(20, 20))
  expect pasture.sweetness[at(20, 20)] == 0

  pasture.sow(terrain, at(5, 5))
  for _ in 0..6 {
    expect pasture.appeal(at(5, 5)) == 1840
    expect pasture.bite(terrain, at(5, 5)) == 920 and not pasture.smells_sweet(at(5, 5))
    for _ in 0..10 { pasture.grow(terrain, 1) }
  }

  expect pasture.appeal(at(5, 5)) == 10
}
