import codec
import sha256
import shading { vec2 }
import ./forgery { forged, with_a_gram_more_eaten, with_hippo_resting_on_land, without_mud }
import ./playing { paused, paused_on, play_until, world_on }
import ./rules/calendar { days_per_year, ticks_per_day }
import ./rules/fixtures { at, mud_in }
import ./rules/running { before_dusk, dusk, midnight, noon }
import ./world { World }

fn reopened(world: World) -> World {
  World.reopen(Save.from_bytes(world.save(Pace {}).to_bytes()) else panic("it's damaged"))
}

type Hour = noon | dusk | midnight | before_turning | last_tick

fn is_at(hour: Hour, wetland: Wetland) -> Bool {
  match hour {
    :noon => wetland.now.tick == noon
    :dusk => wetland.now.tick == dusk
    :midnight => wetland.now.tick == midnight
    :before_turning => wetland.hippos.any(hippo => {
      hippo.activity == :foraging and hippo.time_to_spare(wetland.now.night_left()) == 1
    })
    :last_tick => wetland.now.tick == ticks_per_day - 1
  }
}

// The two are run by frames of different lengths, as they would be in a browser.
test "a plain that's put away at any hour goes on for two years as if it never had been" {
  set_time_limit(30m)
  var kept = world_on(10)
  hour = each(Hour.all)
  play_until(edit kept, wetland => is_at(hour, wetland))
  expect kept.wetland.hippos.count(hippo => not hippo.is_grown()) > 4

  var twin = reopened(kept)
  for day in 0..2 * days_per_year {
    seed = vec2(F32(day * 37 % 160), F32(day * 23 % 100))
    kept.obey(:brush(:stroke(seed, seed)), :sowing)
    twin.obey(:brush(:stroke(seed, seed)), :sowing)
    for _ in 0..10 { kept.advance(0.25, :galloping) }
    for _ in 0..80 { twin.advance(0.125, :trotting) }
  }

  expect twin.wetland.now.year() == 2 and twin.album.page(30)?.day == 30
  expect twin.wetland == kept.wetland and twin.album == kept.album
}

test "mud that hasn't settled is kept with its plain, and the past maps stay as they were" {
  set_time_limit(5m)
  var kept = world_on(4)
  hour = each(Hour.all)
  play_until(edit kept, wetland => is_at(hour, wetland))
  past = copy kept.album
  kept.obey(:brush(:stroke(vec2(0, 40), vec2(160, 60))), :silting)
  patch = mud_in(kept.wetland.terrain)
  expect patch.any(cell => kept.wetland.terrain.wear(cell) > 500)

  var twin = reopened(kept)
  play_until(edit kept, wetland => wetland.now.tick == before_dusk)
  play_until(edit twin, wetland => wetland.now.tick == before_dusk)
  expect twin.wetland == kept.wetland and patch.all(cell => twin.wetland.terrain.wear(cell) == 0)
  for day in 0..=3 { expect twin.album.page(day) == past.page(day) }
}

test "a reopened plain tells no old news, even of a pool that's too shallow just then" {
  set_time_limit(5m)
  var world = World(1), most_pools = 0
  while world.wetland.new_pools().size >= most_pools {
    most_pools = world.wetland.new_pools().size
    world.advance(0.25, :galloping)
    _ = world.latest_news()
    expect world.wetland.now.year() < 10
  }

  var twin = reopened(world)
  for _ in 0..10 * days_per_year {
    world.advance(0.25, :galloping)
    twin.advance(0.25, :galloping)
    expect twin.latest_news() == world.latest_news()
  }
}

// It's midnight on the first plain, and the herd is out.
fn sample() -> List<u8> {
  world_on(1, midnight).save(Pace { speed: :trotting, is_paused: true }).to_bytes()
}

test "a save that's cut short anywhere, or has more after it, is damaged" {
  set_time_limit(5m)
  saved = sample()
  expect Save.from_bytes(saved)?.pace == Pace { speed: :trotting, is_paused: true }
  for size in 0..saved.size by 499 { expect Save.from_bytes(saved[..size]) is none }
  expect Save.from_bytes(saved[..saved.size - 1]) is none and Save.from_bytes(saved + [0]) is none
}

test "a save that breaks a rule of the hippos is damaged" {
  set_time_limit(5m)
  saved = sample()
  broken = [
    with_hippo_resting_on_land(saved),
    with_a_gram_more_eaten(saved),
    forged(saved, (edit wetland) => wetland.hippos[3].belly -= 1),

    // The herd is too far out to be home by sunrise, or is out by day.
    forged(saved, (edit wetland) => wetland.now.tick = ticks_per_day - 1),
    forged(saved, (edit wetland) => (wetland.now.day, wetland.now.tick) = (1, 0)),

    // A hippo remembers its way home as quicker than it is, or with a gap in it.
    forged(saved, (edit wetland) => {
      for i, edit mark in wetland.hippos[0].trail.marks { mark.time = i }
    }),
    forged(saved, (edit wetland) => { _ = wetland.hippos[0].trail.marks.remove(1) }),

    // The water is out of season, or the ground has been built up.
    forged(saved, (edit wetland) => wetland.terrain.level += 1),
    forged(saved, (edit wetland) => wetland.terrain.bed[at(0, 0)] += 1),
  ]

  for forgery in broken { expect Save.from_bytes(forgery) is none }

  // A forgery that keeps the rules isn't noticed.
  fattened = forged(with_a_gram_more_eaten(saved), (edit wetland) => wetland.hippos[3].belly += 1)
  expect Save.from_bytes(fattened) is not none
}

// Commit 9d9de65, the last before silting, wrote the saves that have these fingerprints. Each is
// over a megabyte, so they're made again here and not kept.
test "a plain that was saved on day 30, before silting, opens and goes on as it would have" {
  set_time_limit(10m)
  saved = without_mud(paused_on(30))
  expect fingerprint(saved) == "fdfee786ca684e545a058fc04b976ec5af27efb13413f30310dd612194b1233a"

  var world = World.reopen(Save.from_bytes(saved) else panic("it's damaged"))
  for day in 0..30 { expect world.album.page(day)?.day == day }

  for _ in 0..20 * days_per_year { world.advance(0.25, :galloping) }
  expect world.wetland.now.day == 53
  expect fingerprint(without_mud(world.save(paused).to_bytes()))
    == "dfd4f9ba2dbaee6e644c894e05d72fd7ffbfdf2439a3b38f0e8cb1bd039361e6"
}

fn fingerprint(saved: [u8]) -> Text { codec.hex(sha256.sha256(saved)) }
