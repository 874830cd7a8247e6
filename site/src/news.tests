import ./rules/calendar { ticks_per_day }
import ./rules/fixtures { at }

expect region_of(at(159, 0)) == "northeast" and region_of(at(80, 99)) == "south"

test "each pool and each birth is told once" {
  set_time_limit(5m)
  var wetland = Wetland(1), told = List<Text>()
  var news = News(wetland)
  for _ in 0..10 {
    expect news.latest(wetland).is_empty()
    for _ in 0..ticks_per_day { wetland.tick() }
    told += news.latest(wetland)
  }

  expect told[0].ends_with("has become a pool.") and told.has("Kubu has a calf, Pebble.")
  expect told.count(line => line.contains("has a calf")) == wetland.hippos.size - 26
}
