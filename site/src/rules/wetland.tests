import ./fixtures { at, lawn_with_pools }
import ./running { before_dusk, midnight, run_to, sunrise }
import ./survey { Survey }

test "the herd grazes on land at midnight, and is under water again at sunrise" {
  var wetland = Wetland(each(1, 2))
  run_to(edit wetland, midnight, day: 1)
  expect wetland.hippos.size == 26
  expect wetland.hippos.all(hippo => wetland.terrain.land.heights[hippo.cell()] > 200)

  run_to(edit wetland, sunrise, day: 2)
  expect wetland.hippos.all(hippo => wetland.terrain.depth(hippo.cell()) >= hippo.height)
  expect wetland.hippos.all(hippo => hippo.activity == :resting and hippo.belly > 0)

  carried = wetland.hippos.sum(hippo => hippo.belly)
  expect wetland.pasture.dropped > 0 and wetland.pasture.eaten == carried + wetland.pasture.dropped
}

test "a hippo whose pool shrinks in the ebb walks to a deeper one" {
  var land = lawn_with_pools([at(40, 50)])
  land.heights[at(25, 50)] = -1300
  var wetland = Wetland.empty(land, 1)
  run_to(edit wetland, sunrise, day: 7)
  wetland.add_hippo(at(25, 50))
  run_to(edit wetland, 100, day: 7)
  expect wetland.hippos[0].activity == :resting

  run_to(edit wetland, noon, day: 7)
  expect wetland.hippos[0].activity == :wading

  run_to(edit wetland, before_dusk, day: 7)
  expect wetland.hippos[0].activity == :resting
  expect grid.distance_squared(wetland.hippos[0].cell(), at(40, 50)) <= 9
}

test "hippos that are piled up in a pool spread out" {
  var wetland = Wetland.empty(lawn_with_pools([at(40, 50)]), 1)
  for _ in 0..3 { wetland.add_hippo(at(40, 50)) }
  run_to(edit wetland, before_dusk, day: 1)
  expect Set.of(wetland.hippos.map(hippo => hippo.cell())).size == 3
}

// The cells that some hippo could get to in a quarter of a night.
fn Wetland.range(self) -> Int {
  Survey(@terrain, @hippos.map(hippo => hippo.cell()), 400).reached.size
}

test "two years of commuting open channels, new homes and new grass" {
  set_time_limit(5m)
  var wetland = Wetland(each(1, 2, 3))
  first_range = wetland.range()

  // However the pools shrink, nobody is left out in the sun.
  for day in 1..=24 {
    run_to(edit wetland, noon, day: day)
    expect wetland.hippos.all(hippo => wetland.terrain.depth(hippo.cell()) > 0)
  }

  run_to(edit wetland, sunrise, day: 25)

  terrain = wetland.terrain
  lanes =
    grid.all_cells().count(cell => terrain.land.heights[cell] > 200 and terrain.depth(cell) >= 400)
  expect 600 < lanes < 2400
  expect wetland.hippos.count(hippo => terrain.land.heights[hippo.cell()] > 200) >= 5
  expect wetland.range() > 2 * first_range
}

fn pod_on_a_lawn() -> Wetland {
  var wetland = Wetland.empty(lawn_with_pools([at(40, 50)]), 1)
  for x in 38..=42 { wetland.add_hippo(at(x, 50)) }
  wetland
}

test "sweet grass lures the whole pod, whichever side it's on" {
  var wetland = pod_on_a_lawn()
  patch = each(at(65, 50), at(25, 30))
  wetland.sow(patch)
  var visitors = Set<Int>()
  while wetland.now.tick < 1600 {
    wetland.tick()
    for i, hippo in wetland.hippos {
      if grid.distance_squared(hippo.cell(), patch) <= 25 { visitors.add(i) }
    }
  }

  expect visitors.size == 5

  sown = grid.around(patch, brush_radius)
  expect sown.count(cell => wetland.pasture.smells_sweet(cell)) < sown.size / 4
}

test "sweet grass that's out of reach comes within it, as the path toward it floods" {
  var wetland = pod_on_a_lawn()
  patch = at(120, 50)
  wetland.sow(patch)
  run_to(edit wetland, midnight, day: 1)
  expect wetland.hippos.all(hippo => grid.distance_squared(hippo.cell(), patch) > 400)

  run_to(edit wetland, midnight, day: 4)
  expect wetland.hippos.any(hippo => grid.distance_squared(hippo.cell(), patch) < 100)
  expect grid.around(at(70, 50), 5).any(cell => wetland.terrain.depth(cell) >= 400)
}

test "calves keep near their mothers and grow, and new pools bring more of them" {
  set_time_limit(5m)
  var wetland = Wetland(1), near = 0, in_all = 0
  for day in 1..=14 {
    for tick in [700, 1600] {
      run_to(edit wetland, tick, day: day)
      for i in first_adults..wetland.hippos.size {
        mother = wetland.hippos[wetland.mother_of(i) else panic("an orphan")]
        if grid.distance_squared(wetland.hippos[i].cell(), mother.cell()) <= 25 { near += 1 }
        in_all += 1
      }
    }
  }

  expect near > in_all * 9 / 10
  expect 26 < wetland.hippos.size <= 26 + 2 * wetland.terrain.junctions.size
  expect wetland.hippos[first_adults].height == 900 + 13 * 15
}

test "in a herd, each hippo turns back by the real clock, and is home in the night's last second" {
  set_time_limit(5m)
  var wetland = Wetland(each(4, 4_000_000_000)), turns = 0, arrivals = 0

  // These tempt them to the very corners, and far beyond their reach.
  for cell in [at(0, 0), at(159, 99), at(80, 0)] { wetland.sow(cell) }
  while wetland.now.day < 2 {
    before = wetland.hippos.map(hippo => (hippo.activity, hippo.trail.return_time()))
    wetland.tick()
    to_sunrise = 2400 - wetland.now.tick
    for i, (activity, return_time) in before {
      match (activity, wetland.hippos[i].activity) {
        (:foraging, :homeward) => {
          expect 0 < to_sunrise - return_time <= 60
          turns += 1
        }
        (:homeward, :resting) => {
          expect to_sunrise <= 60
          arrivals += 1
        }
        else => {}
      }
    }
  }

  expect turns == 2 * 26 and arrivals == turns
}

test "with no hippos, a year of seasons and sowing leaves the ground as it was" {
  set_time_limit(5m)
  var wetland = Wetland.empty(Landscape(1), 1)
  wetland.sow(at(100, 20))
  run_to(edit wetland, sunrise, day: 13)
  expect wetland.terrain.bed == Landscape(1).heights and wetland.pasture.eaten == 0
}

test "a hippo that wades over dry land to a pool, and wallows there, digs nothing" {
  land = lawn_with_pools([at(40, 50)])
  var wetland = Wetland.empty(land, 1)
  wetland.add_hippo(at(30, 50))
  run_to(edit wetland, before_dusk, day: 1)
  expect wetland.hippos[0].activity == :resting and wetland.terrain.bed == land.heights
}

test "a herd's first night wears the cells that it walked over, and none where it only grazed" {
  var wetland = Wetland(1), walked = Set<Cell>(), grazed = Set<Cell>()
  while wetland.now.day == 0 {
    for hippo in wetland.hippos.filter(hippo => hippo.activity is :foraging | :homeward) {
      if hippo.move.gait == :grazing { grazed.add(hippo.move.from) }
      if hippo.move.gait == :walking { walked.add(hippo.move.from) }
    }

    wetland.tick()
  }

  terrain = wetland.terrain
  basins = terrain.junctions.flat_map(junction => grid.around(junction, 5))
  var untouched = 0
  for cell in grid.all_cells().filter(cell => terrain.land.heights[cell] > 0) {
    if walked.has(cell) {
      expect terrain.wear(cell) >= 90
    } else if not grid.neighbors_of(cell).any(near => walked.has(near)) and not basins.has(cell) {
      expect terrain.wear(cell) == 0
      if grazed.has(cell) { untouched += 1 }
    }
  }

  expect walked.size > 500 and untouched > 0
}

test "dung falls underfoot on the way out, at pasture and on the way home, and never at rest" {
  set_time_limit(5m)
  var wetland = Wetland(1)
  var ticks = Map<(hippo.Activity, hippo.Gait), Int>(), drops = copy ticks
  while wetland.now.day < 3 {
    bellies = wetland.hippos.map(hippo => hippo.belly)
    wetland.tick()
    for i, belly in bellies {
      hippo = wetland.hippos[i]
      if belly > 0 {
        ticks.get_or_insert((hippo.activity, hippo.move.gait), 0) += 1
      }

      if hippo.belly < belly {
        expect hippo.activity != :resting
        expect wetland.pasture.dung[hippo.move.from] >= belly - hippo.belly
        drops.get_or_insert((hippo.activity, hippo.move.gait), 0) += 1
      }
    }
  }

  // That's about once in 160 ticks, for a hippo that has anything to drop.
  for doing in [
    (hippo.Activity.foraging, hippo.Gait.walking),
    (:foraging, :grazing),
    (:homeward, :walking),
  ] {
    count = drops.get(doing) else 0
    expect count > 100 and 130 < (ticks.get(doing) else 0) / count < 200
  }
}

test "a hippo that's uncovered just as it would set out makes for water, and not for grass" {
  var land = lawn_with_pools([at(40, 50)])
  land.heights[at(30, 50)] = -1529
  var wetland = Wetland.empty(land, u32(each(0..12)))

  // The ebb's last millimeter goes at dusk, on the very tick when this hippo's pause ends.
  wetland.now = Calendar { day: 8, tick: 759 }
  wetland.terrain.level = wetland.now.water_level()
  wetland.add_hippo(at(30, 50))
  run_to(edit wetland, before_dusk)
  expect wetland.hippos[0].activity == :resting

  wetland.tick()
  expect wetland.hippos[0].activity == :wading

  while wetland.hippos[0].activity == :wading { wetland.tick() }
  expect wetland.now.day == 8 and wetland.now.tick < 1000
}

test "each day heals a path a little, and grass grows back by the season" {
  var wetland = Wetland.empty(lawn_with_pools([]), 1)
  (day, growth) = each((2, 70), (5, 60), (8, 30), (11, 10))
  run_to(edit wetland, sunrise, day: day)
  wetland.tread(at(20, 20))
  _ = wetland.pasture.bite(wetland.terrain, at(60, 60))
  expect wetland.terrain.wear(at(20, 20)) == 90 and wetland.pasture.grass[at(60, 60)] == 80

  run_to(edit wetland, sunrise, day: day + 1)
  expect wetland.terrain.wear(at(20, 20)) == 30
  expect wetland.pasture.grass[at(60, 60)] == 80 + growth
}

test "a handful sows a round patch, which stops at the edge of the plain" {
  var wetland = Wetland.empty(lawn_with_pools([]), 1)
  center = each(at(80, 50), at(159, 50), at(0, 0))
  wetland.sow(center)
  for cell in grid.all_cells() {
    expect wetland.pasture.smells_sweet(cell) == (grid.distance_squared(cell, center) <= 20)
  }
}

test "a hippo that's uncovered in a crowded pool squeezes in, and doesn't cross the land by day" {
  var land = lawn_with_pools([at(40, 50), at(100, 50)])
  land.heights[at(44, 50)] = -800
  var wetland = Wetland.empty(land, 1)
  for offset in grid.disc(3).filter(offset => offset.x % 2 == 0 and offset.y % 2 == 0) {
    wetland.add_hippo(at(40 + offset.x, 50 + offset.y))
  }

  wetland.add_hippo(at(44, 50))
  run_to(edit wetland, 500, day: 1)
  expect wetland.hippos.all(hippo => hippo.activity == :resting)
}

test "a calf that's uncovered takes the water beside it, though its mother is in another pool" {
  var land = lawn_with_pools([at(40, 50), at(100, 50)])
  land.heights[at(44, 50)] = -800
  var wetland = Wetland.empty(land, 1)
  wetland.add_hippo(at(100, 50))
  wetland.add_hippo(at(44, 50), mother: 0)
  run_to(edit wetland, 500, day: 1)
  expect wetland.hippos[1].activity == :resting
}

// Cells across and down from the middle of a pool: those that are in it, and those round about.
type Across = Int where -2 <= it <= 2
type Crowd = List<(Across, Across)> where it.size <= 12
type Astray = Int where -8 <= it <= 8

test "whoever else is there, a hippo that's uncovered is covered again as soon as it can be" (
  crowd: Crowd,
  x: Astray,
  y: Astray,
  is_calf: Bool,
) {
  var wetland = Wetland.empty(lawn_with_pools([at(40, 50), at(55, 50), at(100, 50)]), 1)
  wetland.add_hippo(at(100, 50))
  start = at(40 + x, 50 + y)
  wetland.add_hippo(start, mother: if is_calf { 0 } else { none })
  for (across, down) in crowd { wetland.add_hippo(at(40 + across, 50 + down)) }

  survey = Survey(wetland.terrain, [start], 300)
  pools = grid.all_cells().filter(cell => wetland.terrain.depth(cell) > 0)
  soonest = pools.map(cell => survey.time_to(cell)).min() else panic("no water")
  for _ in 0..=soonest { wetland.tick() }
  expect wetland.hippos[1].activity == :resting
}

// The first hippo is the mother of the second, and they begin in different pools.
fn parted_pair(calf_pool: Cell, mother_pool: Cell, seed: u32 = 1) -> Wetland {
  var wetland = Wetland.empty(lawn_with_pools([calf_pool, mother_pool]), seed)
  wetland.add_hippo(mother_pool)
  wetland.add_hippo(calf_pool, mother: 0)
  wetland
}

test "a calf that's been left a night's walk from its mother joins her in her pool" {
  var wetland = parted_pair(at(40, 50), at(80, 50))
  wetland.sow(at(70, 25))
  run_to(edit wetland, 700, day: 2)
  expect grid.distance_squared(wetland.hippos[1].cell(), wetland.hippos[0].cell()) <= 25
}

test "a calf that can't reach its mother tonight still eats" {
  var wetland = parted_pair(at(20, 50), at(140, 50))
  run_to(edit wetland, sunrise, day: 2)
  expect wetland.hippos[1].belly > 0
}

fn check_parted_calf(mother_pool: Cell, seed: u32) {
  var wetland = parted_pair(at(60, 40), mother_pool, seed), last_meal = -1, is_found = false
  while wetland.now.day < 12 and not is_found {
    belly = wetland.hippos[1].belly
    wetland.tick()
    (mother, calf) = (wetland.hippos[0], wetland.hippos[1])
    if calf.belly > belly { last_meal = wetland.now.day }
    expect wetland.now.day - last_meal <= 3
    is_found = wetland.now.tick == 700 and grid.distance_squared(calf.cell(), mother.cell()) <= 25
  }

  // On a bare path, a hippo can go about 80 m and return in a night.
  expect is_found or grid.distance_squared(at(60, 40), mother_pool) > 80 * 80
}

test "wherever its mother is, a calf eats while it looks for her, and finds her if it can" (
  mother_pool: Cell,
  seed: u32,
) {
  set_time_limit(5m)
  check_parted_calf(mother_pool, seed)
}

test "a calf doesn't give up its supper for a pool that's just out of reach" {
  check_parted_calf(at(6, 0), 16_711_688)
}

// The first hippo makes one whole move that the test has chosen for it.
fn Wetland.lead(edit self, wish: Wish) {
  loop {
    @now.advance()
    @hippos[0].tick(wish, @now.night_left(), @terrain, edit @pasture)
    if @hippos[0].is_ready() { return }
  }
}

// A lone hippo has left its pool at dusk, and got to its patch at (50, 50).
fn at_its_patch(seed: u32) -> Wetland {
  var wetland = Wetland.empty(lawn_with_pools([at(40, 50)]), seed)
  wetland.add_hippo(at(40, 50))
  while not wetland.now.is_night() { wetland.lead(:wait) }
  wetland.lead(:set_out)
  for x in 41..=50 { wetland.lead(:walk(at(x, 50))) }
  wetland
}

fn Wetland.mow(edit self, is_stubble: fn(Cell) -> Bool) {
  for cell in grid.all_cells().filter(is_stubble) { _ = @pasture.bite(@terrain, cell) }
}

// Runs until the first hippo has eaten or turned back, and says which.
fn Wetland.gets_a_meal(edit self) -> Bool {
  eaten = @pasture.eaten
  while @pasture.eaten == eaten and @hippos[0].activity == :foraging { @tick() }
  @pasture.eaten > eaten
}

fn Wetland.expect_home_on_time(edit self) {
  var way_home = 0
  while @hippos[0].activity == :foraging {
    way_home = @hippos[0].trail.return_time()
    @tick()
  }

  expect @now.night_left() == way_home + @hippos[0].caution

  run_to(edit self, sunrise, day: 2)
  expect @hippos[0].activity == :resting and @terrain.depth(@hippos[0].cell()) >= 1400
}

test "a hippo in the middle of a bare spot, 3 m by 4 m, eats within 4 seconds" {
  var wetland = at_its_patch(u32(each(0..20)))
  wetland.mow(cell => 49 <= grid.column(cell) <= 51 and 49 <= grid.row(cell) <= 52)
  start = wetland.now.tick
  expect wetland.gets_a_meal() and wetland.now.tick - start <= 4 * 60
}

test "a hippo that finds only stubble walks on to grass 10 m away, and wears a path there" {
  var wetland = at_its_patch(u32(each(0..4)))
  wetland.mow(cell => grid.row(cell) < 60)
  expect wetland.gets_a_meal()

  // It remembers a shortcut across the corner, and its last step was a grazing one.
  for y in 51..=57 {
    expect wetland.hippos[0].trail.marks.any(mark => mark.cell == at(50, y))
    expect wetland.terrain.wear(at(50, y)) >= 90
  }

  wetland.expect_home_on_time()
}

test "a hippo that can't get to any grass and home again waits, and turns back at its usual time" {
  var wetland = at_its_patch(u32(each(0..4)))
  wetland.mow(cell => grid.column(cell) < 100)
  eaten = wetland.pasture.eaten
  while wetland.hippos[0].time_to_spare(wetland.now.night_left()) > 1 {
    wetland.tick()
    expect wetland.hippos[0].cell() == at(50, 50)
  }

  wetland.expect_home_on_time()
  expect wetland.pasture.eaten == eaten
}

// The ticks that it takes to cross the unworn lawn, where a step is 16, or 22 on the diagonal.
fn lawn_time(from: Cell, to: Cell) -> Int {
  across = (grid.column(from) - grid.column(to)).abs()
  down = (grid.row(from) - grid.row(to)).abs()
  16 * max(across, down) + 6 * min(across, down)
}

type Afield = Int where -30 <= it <= 30
type Tufts = List<(Afield, Afield)> where it.size <= 3
type Pauses = Int where 0 <= it <= 30

test "wherever the last tufts are, a hippo eats if it can get to one and still be home in time" (
  tufts: Tufts,
  detour: Astray,
  pauses: Pauses,
  seed: u32,
) {
  set_time_limit(5m)
  var wetland = at_its_patch(seed)
  for k in 1..=detour.abs() { wetland.lead(:walk(at(50, 50 + k * detour.clamp(-1, 1)))) }
  for _ in 0..pauses {
    if wetland.hippos[0].time_to_spare(wetland.now.night_left()) > 50 { wetland.lead(:wait) }
  }

  left = tufts.map(((x, y)) => at(50 + x, 50 + y)).filter(cell => wetland.terrain.depth(cell) <= 0)
  wetland.mow(cell => not left.has(cell))

  // It can leave the way that it came at any point, and chews for 40 ticks beside the tuft.
  spare = wetland.hippos[0].time_to_spare(wetland.now.night_left() - 1)
  can_eat = wetland.hippos[0].trail.marks.any(mark => {
    left.flat_map(grid.neighbors_of).any(cell => {
      cell != mark.cell and 2 * lawn_time(mark.cell, cell) + 40 <= spare
    })
  })

  if can_eat { expect wetland.gets_a_meal() }
  wetland.expect_home_on_time()
}
