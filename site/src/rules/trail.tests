import ./fixtures { at, lawn }

test "the way home takes as long as the way out" {
  terrain = Terrain(lawn())
  var trail = Trail(at(10, 10))
  for cell in [at(11, 10), at(12, 11), at(13, 11)] { trail.extend(cell, terrain) }
  expect trail.return_time() == 16 + 22 + 16

  expect trail.retrace() == 16 and trail.end() == at(12, 11)
  expect trail.retrace() == 22 and trail.retrace() == 16
  expect trail.end() == at(10, 10) and trail.return_time() == 0
}

test "a loop is forgotten" {
  terrain = Terrain(lawn())
  var trail = Trail(at(10, 10))
  for cell in [at(11, 10), at(12, 10), at(13, 11), at(12, 12), at(11, 12), at(10, 11)] {
    trail.extend(cell, terrain)
  }

  expect trail.marks.map(mark => mark.cell) == [at(10, 10), at(10, 11)]
  expect trail.return_time() == 16
}

test "a step is remembered at the ground's pace that night, and a later change doesn't touch it" {
  var terrain = Terrain(lawn())
  var trail = Trail(at(10, 10))
  trail.extend(at(11, 10), terrain)
  for _ in 0..20 {
    for x in 10..=12 { terrain.tread(at(x, 10)) }
  }

  trail.extend(at(12, 10), terrain)
  expect trail.marks.map(mark => mark.time) == [0, 16, 16 + 5]
}
