// How the tests play a world, frame by frame, when they need its past maps, its figures or its
// save. Days count from 1, as in rules/running.tests.
import ./rules/running { morning }
import ./rules/wetland { Wetland }
import ./world { Pace, World }

pub const paused = Pace { is_paused: true }

// A frame of a sixty-fourth of a second has one tick at most.
pub fn play_until(edit world: World, is_time: fn(Wetland) -> Bool) {
  while not is_time(world.wetland) { world.advance(0.015625, :ambling) }
}

// An unsown plain, with its news told up to that day's morning. A plain begins just after noon, and
// that's what an earlier tick of day 1 gives.
pub fn world_on(day: Int, tick: Int = morning, seed: u32 = 1) -> World {
  var world = World(seed)

  // These frames of 120 ticks first reach each day at `morning`.
  while world.wetland.now.day + 1 < day {
    world.advance(0.125, :galloping)
    _ = world.latest_news()
  }

  play_until(edit world, wetland => wetland.now.tick >= tick)
  world
}

// The save of that plain, paused.
pub fn paused_on(day: Int, tick: Int = morning, seed: u32 = 1) -> List<u8> {
  world_on(day, tick, seed).save(paused).to_bytes()
}
