// Time on the floodplain, in ticks. At the ordinary speed there are 60 to a second.
import ./total

pub const daylight_ticks = 800
pub const night_ticks = 1600
pub const ticks_per_day = daylight_ticks + night_ticks
pub const days_per_season = 3
pub const days_per_year = 4 * days_per_season

// The height of the water table, in millimeters above its average.
pub type Level = Int where -200 <= it <= 200

// `level` is the water's as the season begins, and `growth` is how fast the grass grows in it.
pub table Season | title: Str       | level: Level | growth: u8 {
  rains          | "The rains"      | -60          | 7
  flood          | "High water"     | 110          | 6
  ebb            | "The ebb"        | 130          | 3
  dry            | "The dry season" | -130         | 1
}

pub type TickOfDay = Int where 0 <= it < ticks_per_day

pub type NightLeft = Int where 0 <= it <= night_ticks

// A day begins at sunrise, and the first is day 0.
pub data Calendar { day: Size = 0, tick: TickOfDay = 0 }

pub spec fn Calendar.ticks_so_far(self) -> Int { @day * ticks_per_day + @tick }

pub fn Calendar.advance(edit self) {
  claim @ticks_so_far() == old @ticks_so_far() + 1

  // The night counts down a tick at a time, and runs out just as the next day begins.
  claim if old @is_night() { @night_left() == old @night_left() - 1 }
  claim (@day != old @day) == (old @night_left() == 1)

  if @tick + 1 < ticks_per_day { @tick += 1 } else { (@day, @tick) = (total.add(@day, 1), 0) }
}

pub fn Calendar.is_night(self) -> Bool { @tick >= daylight_ticks }

// The ticks until sunrise, or 0 if the sun is up.
pub fn Calendar.night_left(self) -> NightLeft {
  if @is_night() { ticks_per_day - @tick } else { 0 }
}

pub fn Calendar.year(self) -> Size { @day / days_per_year }

pub fn Calendar.season(self) -> Season { season_on(@day) }

fn season_on(day: Int) -> Season { Season.all[day.floor_mod(days_per_year) / days_per_season] }

// The water moves toward the next season's level by day, and holds still at night. So a pool that a
// hippo leaves at dusk is still there when it comes back.
pub fn Calendar.water_level(self) -> Level {
  (from, to) = (@season().level, season_on(@day + days_per_season).level)
  daylight_so_far = (@day % days_per_season) * daylight_ticks + min(@tick, daylight_ticks)
  from + (to - from) * daylight_so_far / (days_per_season * daylight_ticks)
}
