// How the tests run a wetland to some moment. They count days from 1, as the almanac does, so their
// day 25 is when `Calendar.day` is 24.
import ./calendar { daylight_ticks, night_ticks }
import ./wetland { Wetland }

pub const sunrise = 0
pub const morning = 80
pub const noon = daylight_ticks / 2
pub const before_dusk = daylight_ticks - 1
pub const dusk = daylight_ticks
pub const midnight = daylight_ticks + night_ticks / 2

// With no day, this runs on to the next time that it's this tick, unless it's that now.
pub fn run_to(edit wetland: Wetland, tick: Int, day: Int? = none) {
  today = wetland.now.day + 1
  last_day = day else (if wetland.now.tick <= tick { today } else { today + 1 })
  while (wetland.now.day + 1, wetland.now.tick) < (last_day, tick) { wetland.tick() }
}

// The unsown first plain.
pub fn wetland_on(day: Int, tick: Int) -> Wetland {
  var wetland = Wetland(1)
  run_to(edit wetland, tick, day: day)
  wetland
}
