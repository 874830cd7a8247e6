// What a plain comes to over many years, and on seeds that nobody has looked at.
import ./calendar { days_per_year, ticks_per_day }
import ./dice { Dice }
import ./grid { cell_count }
import ./wetland { Wetland }

fn check_first_day(seed: u32) {
  var wetland = Wetland(seed)
  expect wetland.hippos.size == 26
  expect wetland.hippos.all(hippo => wetland.terrain.depth(hippo.cell()) > 0)

  var diaries = List.filled(26, Diary {})
  pass_day(edit wetland, edit diaries)
  expect wetland.hippos.all(hippo => hippo.activity == :resting)
}

test "every new plain has a full herd in its lagoons, and at rest by sunrise" (seed: u32) {
  set_time_limit(5m)
  check_first_day(seed)
}

// On the second of these plains, three begin at the edge of a lagoon that's full.
test "hippos that begin in the shallows settle too" { check_first_day(each(11, 284_991)) }

test "two hippos that go for the same bite don't keep in step" { check_first_day(3_778_454_757) }

// What one hippo has been seen to do. `wading` is the ticks for which it has been doing that, and
// `had_cover_near` is whether there was water to cover it in its own pool when it began. It ate
// nothing on `grown_fasts` of the `grown_nights` since it grew up, and has spent `chewing` ticks
// grazing since its last mouthful.
data Diary {
  outings: Int = 0,
  meals: Int = 0,
  nights: Int = 0,
  grown_nights: Int = 0,
  grown_fasts: Int = 0,
  chewing: Int = 0,
  wading: Int = 0,
  had_cover_near: Bool = false,
}

fn pass_day(edit wetland: Wetland, edit diaries: [Diary]) {
  var grazed = Set<Int>(), fed = Set<Int>()
  today = wetland.now.day
  while wetland.now.day == today {
    bellies = wetland.hippos.map(hippo => hippo.belly)
    wetland.tick()
    for i, hippo in wetland.hippos {
      if hippo.move.gait == :grazing {
        grazed.add(i)
        diaries[i].chewing += 1
      }

      // A mouthful comes as a move begins, and dung at that very tick can outweigh it.
      gain = hippo.belly - (bellies.get(i) else 0)
      if gain > 0 { fed.add(i) }
      if gain != 0 and hippo.move.ticks_left == hippo.move.ticks { diaries[i].chewing = 0 }
      expect diaries[i].chewing < 4 * 60

      diaries[i].wading = if hippo.activity == :wading { diaries[i].wading + 1 } else { 0 }
      expect diaries[i].wading < ticks_per_day / 2

      if diaries[i].wading == 1 {
        diaries[i].had_cover_near =
          grid.around(hippo.cell(), 6).any(cell => wetland.terrain.depth(cell) >= hippo.height + 50)
      }

      if hippo.activity == :wading and diaries[i].had_cover_near {
        expect wetland.terrain.depth(hippo.cell()) > 0
      }
    }
  }

  for i in grazed { diaries[i].outings += 1 }
  for i in fed { diaries[i].meals += 1 }
  for i, hippo in wetland.hippos {
    diaries[i].nights += 1
    if hippo.is_grown() { diaries[i].grown_nights += 1 }
    if hippo.is_grown() and not fed.has(i) { diaries[i].grown_fasts += 1 }
  }
}

// Sows patches at random each morning.
fn after_ten_years(seed: u32, patches_a_day: Int) -> Wetland {
  var wetland = Wetland(seed), dice = Dice(seed +% 1), diaries = List.filled(40, Diary {})
  for _ in 0..10 * days_per_year {
    for _ in 0..patches_a_day { wetland.sow(dice.below(cell_count)) }
    pass_day(edit wetland, edit diaries)
  }

  // One that's lured too far may not get to graze.
  expect diaries.all(diary => diary.outings >= diary.nights * 3 / 4)
  expect diaries.all(diary => diary.meals >= diary.nights * 2 / 3)

  percent = if patches_a_day == 0 { 2 } else { 6 }
  expect diaries.sum(diary => diary.grown_fasts) * 100
    < diaries.sum(diary => diary.grown_nights) * percent

  // The channels have spread, but the plain is far from being one lake.
  terrain = wetland.terrain
  expect 1500 < grid.all_cells().count(cell => terrain.depth(cell) > 0) < cell_count / 4
  for i, pool in terrain.junctions {
    expect terrain.junctions[..i].all(other => grid.distance_squared(pool, other) > 21 * 21)
  }

  wetland
}

test "ten years left alone, or with a patch sown each day, fill the herd and raise its calves" {
  set_time_limit(12m)
  (seed, patches_a_day) = each((1, 0), (1, 1), (2, 1))
  wetland = after_ten_years(u32(seed), patches_a_day)
  expect wetland.new_pools().size >= 7
  expect wetland.hippos.size == 40 and wetland.hippos.all(hippo => hippo.is_grown())
}

test "ten years of sowing everywhere still make channels and pools" {
  set_time_limit(12m)
  wetland = after_ten_years(4_000_000_000, 60)
  expect wetland.new_pools().size > 0 and wetland.hippos.size > 26
}
