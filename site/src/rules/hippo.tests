import ./fixtures { at, lawn_with_pools }

const pool = at(20, 50)

// One hippo, resting in the middle of a pool on a lawn.
type Trial { hippo: Hippo, terrain: Terrain, pasture: Pasture, night_left: NightLeft }

fn Trial.new(night_left: NightLeft) -> Trial {
  terrain = Terrain(lawn_with_pools([pool, at(20, 70)]))
  hippo = Hippo { ..Hippo(pool, adult_height, 10), activity: :resting }
  Trial { hippo, pasture: Pasture(terrain), terrain, night_left }
}

fn Trial.tick(edit self, wish: Wish) {
  @night_left = max(@night_left - 1, 0)
  @hippo.tick(wish, @night_left, @terrain, edit @pasture)
}

// Makes one whole move.
fn Trial.act(edit self, wish: Wish) {
  @tick(wish)
  while not @hippo.is_ready() { @tick(:wait) }
}

test "a hippo that only wants to walk away turns back in time, and no sooner" {
  var trial = Trial(1000)
  trial.act(:set_out)
  var remembered = 0
  while trial.hippo.activity == :foraging {
    remembered = trial.hippo.trail.return_time()
    trial.tick(:walk(trial.hippo.cell() + 1))
  }

  // That's three strokes, a step up the bank, and 28 over the grass.
  expect remembered == 3 * 5 + 11 + 28 * 16
  expect trial.night_left == remembered + 10

  while trial.hippo.activity == :homeward { trial.tick(:walk(trial.hippo.cell() + 1)) }
  expect trial.hippo.activity == :resting and trial.hippo.cell() == pool and trial.night_left == 10
}

test "a pool along the way becomes home, and dry land doesn't" {
  var trial = Trial(1000)
  trial.act(:set_out)
  for y in 51..=60 { trial.act(:move_in(at(20, y))) }
  expect trial.hippo.trail.home() == at(20, 53)

  for y in 61..=70 { trial.act(:move_in(at(20, y))) }
  expect trial.hippo.trail.home() == at(20, 70) and trial.hippo.trail.return_time() == 0
}

test "by day a hippo won't leave the deep water" {
  var trial = Trial(0)
  trial.act(:set_out)
  for _ in 0..10 { trial.act(:move_in(trial.hippo.cell() + 1)) }
  expect trial.hippo.activity == :resting and trial.hippo.cell() == at(23, 50)
}

test "a hippo gets up as soon as the water falls below its back" {
  var land = lawn_with_pools([pool]), trial = Trial(0)
  land.heights[pool] = -1400
  trial.terrain = Terrain(land)
  trial.tick(:wait)
  expect trial.hippo.activity == :resting

  trial.terrain.level = -1
  trial.tick(:wait)
  expect trial.hippo.activity == :wading

  for _ in 0..3 { trial.act(:move_in(pool + 1)) }
  expect trial.hippo.activity == :resting and trial.hippo.cell() == pool + 1
}

test "grazing fills the belly, and dung empties it" {
  var trial = Trial(1000)
  trial.act(:set_out)
  for x in 21..30 { trial.act(:walk(at(x, 50))) }
  expect trial.hippo.belly == 0

  trial.act(:graze(at(30, 50)))
  expect trial.hippo.belly == 9 * 920

  trial.hippo.drop_dung(edit trial.pasture)
  expect trial.hippo.belly == 6900 and trial.pasture.dung[at(29, 50)] == 1380
}

test "a hippo walks home at the pace that it remembers, though the path has flooded since" {
  var trial = Trial(1000)
  trial.act(:set_out)
  for x in 21..=30 { trial.act(:walk(at(x, 50))) }
  for _ in 0..20 {
    for x in 24..=30 { trial.terrain.tread(at(x, 50)) }
  }

  var steps = List<Int>()
  while trial.hippo.activity != :resting {
    trial.tick(:wait)
    if trial.hippo.activity == :homeward and trial.hippo.is_ready() {
      steps.push(trial.hippo.move.ticks)
    }
  }

  expect trial.terrain.step_time(at(30, 50), at(29, 50)) == 5
  expect steps == [16, 16, 16, 16, 16, 16, 11, 5, 5, 5] and trial.night_left == 10
}
