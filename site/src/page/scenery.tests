// What the picture and the map show. The page's world always begins the same way, so these tests
// run a twin of it, to learn where each thing should be.
import shading { Vec2, direction, vec2 }
import test_tabs { BrowserTab, css, wait }
import ../looking {
  brightness, color_at, count_plants, is_earth, is_grass, is_hide, is_in_view, is_water, open_water,
  pass,
}
import ../rules/grid
import ../rules/running { noon, wetland_on }
import ../rules/wetland { Wetland }
import ../scene/bends { cell_at, middle_of }
import ../scene/egrets
import ../scene/figures { position_of }
import ../scene/fireflies
import ../scene/sky { Sky }
import ../scene/trees
import ./panels { slide_to_day }
import ./visiting { open_page }

with test_tabs

test "the lagoons are blue, the open plain is green, and night darkens both" {
  set_time_limit(30m)
  tab = open_page(is_drawn: true)
  expect is_water(color_at(tab, open_water()))

  meadow = middle_of(10 * grid.columns + 90)
  by_day = color_at(tab, meadow)
  expect is_grass(by_day)

  pass(tab, 11s)
  expect 60 < brightness(color_at(tab, meadow)) < brightness(by_day) * 3 / 4
}

// Where the hippos are drawn at a tick of the first day. A test's frames are six ticks apart.
fn figures_at(tick: Int) -> List<figures.Figure> {
  var twin = Wetland(1), drawn = List<figures.Figure>()
  while twin.now.tick < tick {
    for _ in 0..6 { twin.tick() }
    figures.follow(edit drawn, twin, 6)
  }

  drawn
}

// How many figures show their hide at a point that's this far ahead of them and to one side.
fn count_hide(tab: BrowserTab, herd: [figures.Figure], offset: Vec2) -> Int {
  herd.count(figure => {
    is_hide(color_at(tab, figure.at() + offset.rotate(direction(figure.angle)) * figure.size))
  })
}

test "every hippo shows through the water by day, and stands on the grass at midnight" {
  set_time_limit(30m)
  tab = open_page(is_drawn: true)
  water = color_at(tab, open_water())
  for figure in figures_at(452) {
    color = color_at(tab, figure.at())
    expect Int(color.r) > Int(water.r) + 20 and Int(color.b) > Int(color.r) + 15
  }

  pass(tab, 19.3s)
  herd = figures_at(1610)
  for figure in herd { expect is_hide(color_at(tab, figure.at())) }

  // A hippo is broader at the hips than at the cheeks, which shows which way it's drawn.
  (hips, cheeks) =
    (count_hide(tab, herd, vec2(-0.92, 0.72)), count_hide(tab, herd, vec2(0.92, 0.72)))
  expect cheeks < herd.size / 2 < hips
}

test "papyrus lines the banks, and lilies float in the shallows" {
  set_time_limit(30m)
  (tab, terrain) = (open_page(is_drawn: true), Wetland(1).terrain)
  banks = grid.all_cells().filter(cell => -250 < terrain.depth(cell) < -100)
  shallows = grid.all_cells().filter(cell => 550 < terrain.depth(cell) < 800)
  expect count_plants(tab, banks, color => color.g > color.b and brightness(color) < 230)
    > banks.size / 6
  expect shallows.size / 6 < count_plants(tab, shallows, is_grass) < shallows.size * 2 / 3
}

test "the flame trees on the islands are in flower" {
  set_time_limit(30m)
  tab = open_page(is_drawn: true)
  groves = trees.plant(Wetland(1).terrain.land.islands, 1)
  crowns = groves.filter(tree => tree.blooms).flat_map(tree => grid.around(cell_at(tree.at), 1))
  expect count_plants(tab, crowns, color => Int(color.r) > Int(color.g) + 40) > crowns.size / 5
}

// Grass has little blue in it, so a streak of rain stands out along a row of pixels.
fn is_raining(tab: BrowserTab) -> Bool {
  blues = List.filled_by(150, k => Int(color_at(tab, vec2(110 + F32(k) * 0.2, 21)).b)).sorted()
  blues[149] > blues[75] + 25
}

test "egrets fly by day, fireflies by night, and the second day brings rain" {
  set_time_limit(30m)
  tab = open_page(is_drawn: true)
  expect not is_raining(tab)
  birds = egrets.flock(0.2).filter(egret => is_in_view(egret.at))
  expect birds.size > 6 and birds.all(egret => brightness(color_at(tab, egret.at)) > 550)

  pass(tab, 19.3s)
  twin = wetland_on(1, 1610)
  lights = fireflies.lights(twin.terrain, Sky(twin.now, 0, 19.5, 0.2))
    .filter(light => light.color.a == 1 and is_in_view(light.at))
  expect lights.size > 3 and lights.all(light => color_at(tab, light.at).g > 150)

  pass(tab, 25s)
  expect is_raining(tab)
}

test "two nights turn grass into bare paths and blue channels, and leave dung about" {
  set_time_limit(30m)
  twin = wetland_on(3, noon)
  (terrain, groves) = (twin.terrain, trees.plant(twin.terrain.land.islands, 1))
  dry_land = grid.all_cells()
    .filter(cell => terrain.land.remoteness(cell) > 0.5)
    .filter(cell => groves.all(tree => (tree.at - middle_of(cell)).length() > 5))

  // A lily would grow where dung has fallen.
  clean = dry_land.filter(cell => grid.around(cell, 1).all(near => twin.pasture.dung[near] == 0))
  channel = clean.max_by(cell => terrain.depth(cell)) else panic("no land")
  path = dry_land.filter(cell => terrain.depth(cell) < -100).max_by(cell => terrain.wear(cell))
    else panic("no land")

  tab = open_page(is_drawn: true)
  expect is_grass(color_at(tab, middle_of(channel))) and is_grass(color_at(tab, middle_of(path)))
  pass(tab, 79s)
  expect is_water(color_at(tab, middle_of(channel))) and is_earth(color_at(tab, middle_of(path)))

  heaps = dry_land.filter(cell => twin.pasture.dung[cell] > 2200 and terrain.wear(cell) < 100)
  expect count_plants(tab, heaps, color => is_earth(color) and brightness(color) < 260)
    > heaps.size / 2
}

test "the map shows today's channels and hippos, and looks back to before there were any" {
  set_time_limit(30m)
  tab = open_page(is_drawn: true)
  tab.click("Show the map")
  tab.press("3")
  pass(tab, 5s)

  twin = wetland_on(3, 452)
  channel = grid.all_cells()
    .filter(cell => twin.terrain.land.remoteness(cell) > 0.5)
    .max_by(cell => twin.terrain.depth(cell))
  at = middle_of(channel else panic("no land"))
  expect is_water(color_at(tab, at)) and tab.texts(css(".timeline span")) == ["Today"]

  // A hippo is a red dot, which leans off its own cell if it has close neighbors.
  expect twin.hippos.count(hippo => color_at(tab, position_of(hippo)).r > 180) > 5

  slide_to_day(tab, 1)
  wait(200ms)
  expect brightness(color_at(tab, at)) > 550 and tab.texts(css(".timeline span")) == ["Day 1"]
  expect twin.hippos.all(hippo => is_water(color_at(tab, position_of(hippo))))

  // A hippo that's followed on the map has its panel too, which is how a finger lets go of it.
  tab.click("Follow a hippo")
  wait(200ms)
  expect tab.is_visible("Stop following")
}

test "the first new pool is announced, counted, and drawn as wide water" {
  set_time_limit(30m)
  var twin = Wetland(1), frames = 0
  while twin.new_pools().is_empty() {
    for _ in 0..96 { twin.tick() }
    frames += 1
  }

  tab = open_page(is_drawn: true)
  tab.press("3")
  pass(tab, 100ms * (frames + 1))
  expect tab.has_text(css(".toast"), "has become a pool.")
  expect tab.texts(css(".tallies li"))[2] == "1 new pool"

  pool = grid.around(twin.new_pools()[0], 2)
  expect pool.count(cell => is_water(color_at(tab, middle_of(cell)))) > pool.size / 2
}
