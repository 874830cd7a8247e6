// Silting, beside a twin that's left alone.
import ./calendar { days_per_year, ticks_per_day }
import ./census { Census }
import ./fixtures { at, expect_silted, mud_in, patch_at }
import ./grid { Cell }
import ./hippo { Hippo }
import ./running { before_dusk, dusk, midnight, noon, run_to, sunrise, wetland_on }
import ./terrain { Terrain }
import ./wetland { Wetland }

test "a silted channel or pool is gone by dusk, and from the tallies too" {
  set_time_limit(5m)
  (center, area, pools) = each((at(120, 45), 10, 9), (at(58, 80), 64, 8))
  var wetland = wetland_on(25, noon), twin = copy wetland
  wetland.silt(center)
  expect mud_in(wetland.terrain) == patch_at(center) and patch_at(center).size == 69

  run_to(edit wetland, before_dusk)
  run_to(edit twin, before_dusk)
  expect_silted(wetland, twin, center)

  (census, twins) = (Census(wetland), Census(twin))
  expect twins.channel_area - census.channel_area == area
  expect census.new_pools == pools and twins.new_pools == 9 and census.hippos == 40
  expect not wetland.pasture.has_sweet_grass()
}

test "a pool that's silted in the last tick of the day is gone at dusk, junction and all" {
  set_time_limit(5m)
  var wetland = wetland_on(25, before_dusk)
  var twin = copy wetland
  wetland.silt(at(58, 80))
  wetland.tick()
  twin.tick()
  expect_silted(wetland, twin, at(58, 80))
  expect wetland.terrain.junctions == twin.terrain.junctions.filter(cell => cell != at(58, 80))
}

test "a pool that's silted at night is there for its hippos, who find other water in the morning" {
  set_time_limit(5m)
  var wetland = wetland_on(25, each(dusk, midnight))
  var twin = copy wetland
  pool = at(83, 72)
  wetland.silt(pool)
  run_to(edit wetland, sunrise)
  run_to(edit twin, sunrise)
  expect wetland.hippos == twin.hippos and wetland.terrain.bed == twin.terrain.bed
  expect mud_in(wetland.terrain) == patch_at(pool)
  expect wetland.hippos.any(hippo => patch_at(pool).has(hippo.cell()))

  run_to(edit wetland, before_dusk)
  run_to(edit twin, before_dusk)
  expect_silted(wetland, twin, pool)
  expect wetland.hippos.all(hippo => hippo.activity == :resting)
  expect wetland.hippos.all(hippo => wetland.terrain.depth(hippo.cell()) >= hippo.height)
}

test "silting open grass, a lagoon or a corner of a new plain changes nothing, even in two years" {
  set_time_limit(5m)
  var wetland = Wetland(1), twin = copy wetland
  for center in [at(110, 25), wetland.hippos[0].cell(), at(0, 0), at(159, 99)] {
    wetland.silt(center)
  }

  expect wetland.terrain.bed == twin.terrain.bed and wetland.pasture == twin.pasture
  for _ in 0..2 * days_per_year * ticks_per_day {
    wetland.tick()
    twin.tick()
  }

  expect wetland == twin
}

test "when a whole plain is silted, the herd goes back to the lagoons, and begins again" {
  set_time_limit(5m)
  var wetland = wetland_on(25, noon)
  channels = grid.all_cells().filter(cell => {
    wetland.terrain.depth(cell) > 0 and wetland.terrain.land.heights[cell] > 200
  })

  for cell in grid.all_cells() { wetland.silt(cell) }
  run_to(edit wetland, before_dusk)
  expect wetland.terrain.bed == wetland.terrain.land.heights
  expect Census(wetland).channel_area == 0 and wetland.terrain.junctions.is_empty()

  // The rains grow 7 grams of grass in each of the five periods that were left of the day.
  expect channels.all(cell => wetland.pasture.grass[cell] >= 35)

  run_to(edit wetland, noon)
  expect wetland.hippos.size == 40 and wetland.hippos.all(hippo => hippo.activity == :resting)

  for _ in 0..days_per_year * ticks_per_day { wetland.tick() }
  expect Census(wetland).channel_area > 500 and Census(wetland).new_pools > 0
  expect channels.any(cell => wetland.terrain.depth(cell) > 0)
}

type Delay = Int where 0 <= it < ticks_per_day
type Dabs = List<(Delay, u8)> where it.size <= 4

test "whenever the ground under hippos is silted, it's back by dusk, and they all find water" (
  dabs: Dabs,
) {
  set_time_limit(10m)
  var wetland = Wetland(1), waiting = List<Cell>()
  for (delay, number) in dabs + [(ticks_per_day - 1, 0)] {
    for _ in 0..=delay {
      wetland.tick()
      if wetland.now.tick == dusk {
        expect waiting.all(cell => wetland.terrain.wear(cell) == 0)
        waiting.clear()
      }
    }

    center = wetland.hippos[Int(number) % wetland.hippos.size].cell()
    wetland.silt(center)
    waiting += patch_at(center)
  }

  // The nearest water may be most of a day's walk from a silted pool.
  for tick in [sunrise, noon, sunrise, noon] { run_to(edit wetland, tick) }
  expect wetland.hippos.all(hippo => wetland.terrain.depth(hippo.cell()) > 0)
}

// Up to four cells of the water that covers a hippo, joined to its own by sides or corners.
fn pool_of(hippo: Hippo, terrain: Terrain) -> List<Cell> {
  var pool: List<Cell> = [hippo.cell()]
  while pool.size < 4 {
    beside = pool.flat_map(grid.neighbors_of)
    next = beside.first_where(cell => terrain.depth(cell) >= hippo.height and not pool.has(cell))
    pool.push(next else break)
  }

  pool
}

fn count_cramped(wetland: Wetland) -> Int {
  wetland.hippos.count(
    hippo => hippo.activity == :resting and pool_of(hippo, wetland.terrain).size <= 3
  )
}

test "hippos leave the square meter that's left of a pool, whether it's silted by day or by night" {
  set_time_limit(5m)
  var wetland = wetland_on(25, each(noon, dusk, midnight))
  var twin = copy wetland
  wetland.silt(at(62, 16))
  if wetland.now.is_night() {
    run_to(edit wetland, sunrise)
    run_to(edit twin, sunrise)
    expect wetland.hippos == twin.hippos
  }

  run_to(edit wetland, before_dusk)
  run_to(edit twin, before_dusk)
  expect count_cramped(wetland) == 0
  expect wetland.hippos.count(hippo => hippo.activity == :resting) == 40
  expect_silted(wetland, twin, at(62, 16))
}

test "whichever side of a busy pool is silted, its hippos all come to rest where there's room" {
  set_time_limit(30m)
  start = wetland_on(25, noon)
  busy = start.new_pools()
    .filter(pool => start.hippos.count(hippo => patch_at(pool).has(hippo.cell())) >= 3)
  expect busy.size >= 3
  for pool in busy {
    for center in grid.ring(3).filter_map(offset => grid.shifted(pool, offset)) {
      var wetland = copy start
      wetland.silt(center)
      run_to(edit wetland, before_dusk)
      expect count_cramped(wetland) == 0

      run_to(edit wetland, noon)
      expect count_cramped(wetland) == 0 and wetland.hippos.all(hippo => hippo.activity == :resting)
    }
  }
}
