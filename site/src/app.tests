// The page's world always begins the same way. So these tests run a twin of it, to learn where each
// thing should be in the picture.
import shading { Vec2, direction, vec2 }
import test_tabs { BrowserTab, TestColor, css, open_tab, wait }
import ./looking {
  brightness, click_at, color_at, expect_plain_in, is_earth, is_golden, is_grass, is_hide,
  is_in_view, is_water, pass, point_at, tap,
}
import ./page/panels { slide_to_day }
import ./page/stocking { save_of }
import ./page/visiting { open_page }
import ./rules/census { Census }
import ./rules/grid
import ./rules/running { morning, noon, wetland_on }
import ./rules/wetland { Wetland }
import ./scene/bends { cell_at, middle_of }
import ./scene/egrets
import ./scene/figures { position_of }
import ./scene/fireflies
import ./scene/plants
import ./scene/sky { Sky }
import ./scene/trees

with test_tabs

test "the lagoons are blue, the open plain is green, and night darkens both" {
  set_time_limit(30m)
  tab = open_page(is_drawn: true)
  expect is_water(color_at(tab, open_water()))

  meadow = middle_of(10 * grid.columns + 90)
  by_day = color_at(tab, meadow)
  expect is_grass(by_day)

  pass(tab, 11s)
  expect 60 < brightness(color_at(tab, meadow)) < brightness(by_day) * 3 / 4
}

// The deep water that's farthest from any hippo as the page opens.
fn open_water() -> Vec2 {
  twin = Wetland(1)
  deep = grid.all_cells().filter(cell => twin.terrain.depth(cell) > 1000)
  clearest = deep.max_by(
    cell => twin.hippos.map(hippo => grid.distance_squared(cell, hippo.cell())).min() else 0
  )
  middle_of(clearest else panic("no water"))
}

// Where the hippos are drawn at a tick of the first day. A test's frames are six ticks apart.
fn figures_at(tick: Int) -> List<figures.Figure> {
  var twin = Wetland(1), drawn = List<figures.Figure>()
  while twin.now.tick < tick {
    for _ in 0..6 { twin.tick() }
    figures.follow(edit drawn, twin, 6)
  }

  drawn
}

// How many figures show their hide at a point that's this far ahead of them and to one side.
fn count_hide(tab: BrowserTab, herd: [figures.Figure], offset: Vec2) -> Int {
  herd.count(figure => {
    is_hide(color_at(tab, figure.at() + offset.rotate(direction(figure.angle)) * figure.size))
  })
}

test "every hippo shows through the water by day, and stands on the grass at midnight" {
  set_time_limit(30m)
  tab = open_page(is_drawn: true)
  water = color_at(tab, open_water())
  for figure in figures_at(452) {
    color = color_at(tab, figure.at())
    expect Int(color.r) > Int(water.r) + 20 and Int(color.b) > Int(color.r) + 15
  }

  pass(tab, 19.3s)
  herd = figures_at(1610)
  for figure in herd { expect is_hide(color_at(tab, figure.at())) }

  // A hippo is broader at the hips than at the cheeks, which shows which way it's drawn.
  (hips, cheeks) =
    (count_hide(tab, herd, vec2(-0.92, 0.72)), count_hide(tab, herd, vec2(0.92, 0.72)))
  expect cheeks < herd.size / 2 < hips
}

// How many of these cells have a plant of a certain color.
fn count_plants(tab: BrowserTab, cells: [grid.Cell], matches: fn(TestColor) -> Bool) -> Int {
  cells.count(cell => matches(color_at(tab, plants.site_in(cell))))
}

test "papyrus lines the banks, and lilies float in the shallows" {
  set_time_limit(30m)
  (tab, terrain) = (open_page(is_drawn: true), Wetland(1).terrain)
  banks = grid.all_cells().filter(cell => -250 < terrain.depth(cell) < -100)
  shallows = grid.all_cells().filter(cell => 550 < terrain.depth(cell) < 800)
  expect count_plants(tab, banks, color => color.g > color.b and brightness(color) < 230)
    > banks.size / 6
  expect shallows.size / 6 < count_plants(tab, shallows, is_grass) < shallows.size * 2 / 3
}

test "the flame trees on the islands are in flower" {
  set_time_limit(30m)
  tab = open_page(is_drawn: true)
  groves = trees.plant(Wetland(1).terrain.land.islands, 1)
  crowns = groves.filter(tree => tree.blooms).flat_map(tree => grid.around(cell_at(tree.at), 1))
  expect count_plants(tab, crowns, color => Int(color.r) > Int(color.g) + 40) > crowns.size / 5
}

// Grass has little blue in it, so a streak of rain stands out along a row of pixels.
fn is_raining(tab: BrowserTab) -> Bool {
  blues = List.filled_by(150, k => Int(color_at(tab, vec2(110 + F32(k) * 0.2, 21)).b)).sorted()
  blues[149] > blues[75] + 25
}

test "egrets fly by day, fireflies by night, and the second day brings rain" {
  set_time_limit(30m)
  tab = open_page(is_drawn: true)
  expect not is_raining(tab)
  birds = egrets.flock(0.2).filter(egret => is_in_view(egret.at))
  expect birds.size > 6 and birds.all(egret => brightness(color_at(tab, egret.at)) > 550)

  pass(tab, 19.3s)
  twin = wetland_on(1, 1610)
  lights = fireflies.lights(twin.terrain, Sky(twin.now, 0, 19.5, 0.2))
    .filter(light => light.color.a == 1 and is_in_view(light.at))
  expect lights.size > 3 and lights.all(light => color_at(tab, light.at).g > 150)

  pass(tab, 25s)
  expect is_raining(tab)
}

test "two nights turn grass into bare paths and blue channels, and leave dung about" {
  set_time_limit(30m)
  twin = wetland_on(3, noon)
  (terrain, groves) = (twin.terrain, trees.plant(twin.terrain.land.islands, 1))
  dry_land = grid.all_cells()
    .filter(cell => terrain.land.remoteness(cell) > 0.5)
    .filter(cell => groves.all(tree => (tree.at - middle_of(cell)).length() > 5))

  // A lily would grow where dung has fallen.
  clean = dry_land.filter(cell => grid.around(cell, 1).all(near => twin.pasture.dung[near] == 0))
  channel = clean.max_by(cell => terrain.depth(cell)) else panic("no land")
  path = dry_land.filter(cell => terrain.depth(cell) < -100).max_by(cell => terrain.wear(cell))
    else panic("no land")

  tab = open_page(is_drawn: true)
  expect is_grass(color_at(tab, middle_of(channel))) and is_grass(color_at(tab, middle_of(path)))
  pass(tab, 79s)
  expect is_water(color_at(tab, middle_of(channel))) and is_earth(color_at(tab, middle_of(path)))

  heaps = dry_land.filter(cell => twin.pasture.dung[cell] > 2200 and terrain.wear(cell) < 100)
  expect count_plants(tab, heaps, color => is_earth(color) and brightness(color) < 260)
    > heaps.size / 2
}

fn count_flowers(tab: BrowserTab, at: Vec2) -> Int {
  count_plants(tab, grid.around(cell_at(at), 1), is_golden)
}

test "a tap sows a patch of sweet grass, and a drag sows a strip" {
  set_time_limit(30m)
  tab = open_page(is_drawn: true)
  expect count_flowers(tab, vec2(110, 25)) == 0 and tab.has_text(css(".hint"), "sow sweet grass")

  tap(tab, vec2(110, 25))
  point_at(tab, vec2(30, 68))
  tab.pointer_down()
  point_at(tab, vec2(90, 68))
  tab.pointer_up()
  wait(200ms)
  expect [vec2(110, 25), vec2(30, 68), vec2(60, 68)].all(at => count_flowers(tab, at) >= 7)
  expect count_flowers(tab, vec2(60, 59)) == 0 and tab.count(css(".hint")) == 0
}

test "the keys can sow at the edge of the plain, as a tap can" {
  set_time_limit(30m)
  tab = open_page(is_drawn: true)
  tab.set_gpu_drawing(false)
  for _ in 0..3 { tab.press("+") }
  for _ in 0..40 { tab.press("right") }
  for _ in 0..9 { tab.press("up") }
  tab.press("s")
  tab.press("0")
  pass(tab, 300ms)
  expect count_flowers(tab, vec2(157, 35)) >= 7

  // The ring moves a tenth of the picture, and Escape puts it away.
  tab.press("left")
  wait(200ms)
  expect brightness(color_at(tab, vec2(140, 35))) > 500

  tab.press("escape")
  wait(200ms)
  expect is_grass(color_at(tab, vec2(140, 35)))
}

test "a tap sends out a ring, even on water, where nothing can be sown" {
  set_time_limit(30m)
  (tab, water) = (open_page(is_drawn: true), open_water())
  tab.press("p")

  // Lilies and hippos float over the ring, so this looks only where the water is clear.
  rim = List
    .filled_by(8, k => water + direction(F32(k) * 0.8) * 3)
    .filter(at => color_at(tab, at).r < 70 and is_water(color_at(tab, at)))
  before = rim.map(at => color_at(tab, at).r)
  tap(tab, water)
  wait(200ms)
  expect rim.size >= 3
  for k, at in rim { expect color_at(tab, at).r > before[k] }
}

test "two fingers zoom, and sow nothing" {
  set_time_limit(30m)
  (tab, water) = (open_page(is_drawn: true), open_water())
  tab.finger_down(css("canvas"), 550.0, 125.0, finger: 1)
  tab.finger_down(css("canvas"), 570.0, 125.0, finger: 2)
  tab.finger_move(css("canvas"), 670.0, 125.0, finger: 2)
  tab.finger_up(finger: 2)
  tab.finger_up(finger: 1)
  wait(200ms)
  expect not is_water(color_at(tab, water))

  tab.press("0")
  wait(200ms)
  expect is_water(color_at(tab, water)) and count_flowers(tab, vec2(112, 25)) == 0
}

// This is grass while the whole plain shows, and water once that's doubled about its middle.
fn beside_lagoon() -> Vec2 {
  terrain = Wetland(1).terrain
  found = grid.all_cells().map(middle_of).first_where(at => {
    terrain.depth(cell_at(at)) < -350
      and 700 < terrain.depth(cell_at(at.mix(vec2(80, 50), 0.5))) < 900
  })

  found else panic("no lagoon")
}

test "the + key doubles the picture about its middle, and 0 shows the whole plain again" {
  set_time_limit(30m)
  (tab, at) = (open_page(is_drawn: true), beside_lagoon())
  tab.press("+")
  wait(200ms)
  expect is_water(color_at(tab, at))

  tab.press("0")
  wait(200ms)
  expect is_grass(color_at(tab, at))
}

test "a wide window opens filled, and 0 gives it margins, where a tap sows nothing" {
  set_time_limit(30m)
  tab = open_page(1600, 700, is_drawn: true)
  expect_plain_in(tab, 0, 0, 1600, 700)

  tab.press("0")
  click_at(tab, 100.0, 350.0)
  wait(200ms)
  expect_plain_in(tab, 240, 0, 1120, 700)
  expect tab.count(css(".hint")) == 1

  // There are seven pixels to a cell.
  click_at(tab, 243.0, 350.0)
  wait(200ms)
  sites = grid.around(cell_at(vec2(0.4, 50)), 2).map(plants.site_in).filter(is_in_view)
  flowers = sites.count(
    at => is_golden(tab.color_at(css("canvas"), 240.0 + F64(at.x) * 7.0, F64(at.y) * 7.0))
  )

  expect flowers > sites.size / 2 and tab.count(css(".hint")) == 0
}

test "a phone shows the whole plain, on a past day's map too, and still does once it's turned" {
  set_time_limit(30m)
  tab = open_page(390, 800, is_drawn: true)
  expect_plain_in(tab, 0, 0, 390, 800)

  tab.press("0")
  tab.press("3")
  pass(tab, 3s)
  expect_plain_in(tab, 0, 278, 390, 244)

  tab.press("p")
  tab.click("Show the map")
  slide_to_day(tab, 1)
  wait(200ms)
  expect tab.texts(css(".timeline span")) == ["Day 1"]
  expect_plain_in(tab, 0, 278, 390, 244)

  tab.resize(800, 390)
  wait(200ms)
  expect_plain_in(tab, 88, 0, 624, 390)
}

test "a window of the plain's own shape has no margin" {
  set_time_limit(30m)
  tab = open_page(1280, 800, is_drawn: true)
  tab.press("0")
  wait(200ms)
  expect_plain_in(tab, 0, 0, 1280, 800)
}

test "the + key still zooms after a button has been pressed" {
  set_time_limit(30m)
  tab = open_page(is_drawn: true)
  tab.click("Pause")
  tab.press("+")
  wait(200ms)
  expect is_water(color_at(tab, beside_lagoon()))
}

test "the zoom keys work from every control, and the slider keeps its arrows" {
  set_time_limit(30m)
  (tab, at) = (open_page(is_drawn: true), beside_lagoon())
  tab.press("m")
  tab.press("3")
  pass(tab, 3s)
  tab.press("p")
  for k in 0..tab.count(css("button, input")) {
    tab.press("tab")
    tab.press(if k % 2 == 0 { "+" } else { "0" })
    wait(200ms)
    expect is_water(color_at(tab, at)) == (k % 2 == 0)
  }

  tab.press("0")
  tab.press("+")
  for _ in 0..3 { tab.press_in("Look back", "left") }
  wait(200ms)
  expect tab.texts(css(".timeline span")) == ["Day 1"] and is_water(color_at(tab, at))

  for _ in 0..3 { tab.press_in("Field guide", "left") }
  wait(200ms)
  expect not is_water(color_at(tab, at))
}

test "the almanac gives the date, the tallies, and nutrients that add up" {
  set_time_limit(30m)
  tab = open_page(is_drawn: true)
  expect tab.texts(css(".today")) == ["Day 1 · The rains · Year 1"]
  expect tab.texts(css(".tallies li")) == ["26 hippos", "0 m² of channels", "0 new pools"]

  // Nothing is eaten or dropped while the herd rests, so the exact tick doesn't matter.
  pass(tab, 34s)
  Census { eaten, carried, dropped, .. } = Census(wetland_on(2, morning))
  expect tab.texts(css(".today")) == ["Day 2 · The rains · Year 1"]
  expect tab.texts(css(".ledger")) == ["{eaten} kg eaten = {carried} in hippos + {dropped} dropped"]
  expect carried > 0 and dropped > 0 and carried != dropped
}

test "the almanac folds to one line, by its button or a key" {
  set_time_limit(30m)
  tab = open_page()
  tab.click("Fold the almanac")
  expect tab.texts(css(".today")) == ["Day 1 · The rains · Year 1"]
  expect tab.count(css(".tallies")) == 0 and tab.bounding_box(css(".almanac")).height < 40

  tab.press("l")
  expect tab.count(css(".tallies")) == 1 and tab.bounding_box(css(".almanac")).height > 100
}

test "on a phone, the panels and the atlas fit the window, and a finger can use them" {
  set_time_limit(30m)
  width = each(320, 390)
  tab = open_page(width, 800, has_touch_screen: true)
  tab.set_storage_full(true)
  for target in ["Pause", "Show the map", "Follow a hippo"] { tab.tap(target) }
  wait(200ms)
  panels = tab.bounding_boxes(css(".panel"))
  expect panels.size == 5
  for i, panel in panels {
    expect panel.x >= 0 and panel.x + panel.width <= F64(width)
    expect not panels[..i].any(other => other.overlaps(panel))
  }

  tab.set_storage_full(false)
  for target in ["Fold the almanac", "Atlas", "Rename Floodplain 1"] { tab.tap(target) }
  tab.type("New name", "W".repeat(40))
  expect not tab.overflows_horizontally(css(".atlas"))

  tab.tap("Save")
  wait(200ms)
  expect tab.texts(css(".plate b")) == ["W".repeat(40)]
  expect not tab.overflows_horizontally(css(".atlas"))
}

test "the field guide tells of the atlas, the picture and the almanac, and their keys" {
  set_time_limit(30m)
  tab = open_page()
  tab.press("?")
  expect tab.has_text(css("dialog"), "Every plain is kept in the atlas")
  for label in ["Open the atlas", "Save the picture", "Fold or unfold the almanac"] {
    expect tab.has_text(css("dl.shortcuts"), label)
  }
}

test "the buttons and keys pause the world and hurry it, and a time lapse has no nights" {
  set_time_limit(30m)
  (tab, meadow) = (open_page(is_drawn: true), vec2(150, 10))
  by_day = brightness(color_at(tab, meadow))
  tab.click("Pause")
  pass(tab, 7s)
  expect tab.texts(css(".today")) == ["Day 1 · The rains · Year 1"]

  tab.click("4×")
  pass(tab, 2s)
  expect tab.texts(css(".today")) == ["Night 1 · The rains · Year 1"]

  tab.press("3")
  pass(tab, 8s)
  expect tab.texts(css(".today")) == ["Night 4 · High water · Year 1"]
  expect brightness(color_at(tab, meadow)) > by_day * 3 / 4 and is_grass(color_at(tab, meadow))
}

test "a new floodplain starts from the first day, and the old one is kept" {
  set_time_limit(30m)
  tab = open_page(is_drawn: true)
  tab.set_gpu_drawing(false)
  tab.press("3")
  wait(1s)
  tab.press("p")
  wait(200ms)
  expect tab.texts(css(".today")) == ["Night 1 · The rains · Year 1"]

  tab.click("New floodplain")
  wait(300ms)
  expect tab.texts(css(".today")) == ["Day 1 · The rains · Year 1"]
  expect save_of(tab, 1).wetland.now.is_night() and save_of(tab, 2).seed != 1

  tab.click("Field guide")
  expect tab.is_visible("Pause or go on")
  tab.click("Back to the hippos")
  expect not tab.is_visible("Pause or go on")
}

test "a tap on a hippo follows it, and shows the way home that it remembers" {
  set_time_limit(30m)
  tab = open_page(is_drawn: true)
  tap(tab, position_of(Wetland(1).hippos[14]))
  pass(tab, 3s)
  expect tab.texts(css(".portrait h2")) == ["Lesedi"]
    and tab.has_text(css(".portrait p"), "Resting in")
  expect tab.count(css(".gauge")) == 0

  // This hippo stays clear of the edges, so the camera can keep it in the middle of the window.
  pass(tab, 16.3s)
  expect is_hide(color_at(tab, vec2(80, 50)))

  tab.press("p")
  tab.press("0")
  wait(200ms)
  trail = wetland_on(1, 1610).hippos[14].trail
  way_home = (F64(trail.return_time()) / 60.0).to_fixed(1)
  expect tab.texts(css(".gauge span")) == ["Night left", "Way home"]
  expect tab.texts(css(".gauge b")) == ["13.2 s", "{way_home} s"]
  expect trail.marks.count(mark => color_at(tab, middle_of(mark.cell)).r > 170)
    > trail.marks.size / 2

  tab.click("Follow a hippo")
  wait(200ms)
  expect tab.texts(css(".portrait h2")) == ["Barrel"]

  tab.press("escape")
  wait(200ms)
  expect tab.count(css(".portrait")) == 0
}

test "the map shows today's channels and hippos, and looks back to before there were any" {
  set_time_limit(30m)
  tab = open_page(is_drawn: true)
  tab.click("Show the map")
  tab.press("3")
  pass(tab, 5s)

  twin = wetland_on(3, 452)
  channel = grid.all_cells()
    .filter(cell => twin.terrain.land.remoteness(cell) > 0.5)
    .max_by(cell => twin.terrain.depth(cell))
  at = middle_of(channel else panic("no land"))
  expect is_water(color_at(tab, at)) and tab.texts(css(".timeline span")) == ["Today"]

  // A hippo is a red dot, which leans off its own cell if it has close neighbors.
  expect twin.hippos.count(hippo => color_at(tab, position_of(hippo)).r > 180) > 5

  slide_to_day(tab, 1)
  wait(200ms)
  expect brightness(color_at(tab, at)) > 550 and tab.texts(css(".timeline span")) == ["Day 1"]
  expect twin.hippos.all(hippo => is_water(color_at(tab, position_of(hippo))))

  // A hippo that's followed on the map has its panel too, which is how a finger lets go of it.
  tab.click("Follow a hippo")
  wait(200ms)
  expect tab.is_visible("Stop following")
}

test "the first new pool is announced, counted, and drawn as wide water" {
  set_time_limit(30m)
  var twin = Wetland(1), frames = 0
  while twin.new_pools().is_empty() {
    for _ in 0..96 { twin.tick() }
    frames += 1
  }

  tab = open_page(is_drawn: true)
  tab.press("3")
  pass(tab, 100ms * (frames + 1))
  expect tab.has_text(css(".toast"), "has become a pool.")
  expect tab.texts(css(".tallies li"))[2] == "1 new pool"

  pool = grid.around(twin.new_pools()[0], 2)
  expect pool.count(cell => is_water(color_at(tab, middle_of(cell)))) > pool.size / 2
}

test "the picture comes back after the GPU is lost" {
  set_time_limit(30m)
  tab = open_page(is_drawn: true)
  tab.lose_gpu(missing_for: 1s)
  pass(tab, 3s)
  expect is_water(color_at(tab, open_water()))
}

test "a browser that has lost its GPU for a while isn't told that it's the wrong browser" {
  set_time_limit(30m)
  tab = open_page(is_drawn: true)
  tab.set_gpu_drawing(false)
  tab.lose_gpu(missing_for: 6s)
  wait(3s)
  expect not tab.is_visible("This page needs a browser with WebGPU.")
}

test "however often and however long the GPU is away, the page says to wait, and keeps the plain" {
  set_time_limit(30m)
  tab = open_page(is_drawn: true)
  tab.set_gpu_drawing(false)
  tab.press("3")
  wait(3s)
  tab.press("p")
  wait(200ms)
  almanac = tab.texts(css(".almanac"))
  for seconds in [0, 1, 3, 7] {
    tab.lose_gpu(missing_for: 1s * seconds)
    for _ in 0..seconds {
      wait(900ms)
      expect tab.texts(css("[role=alert]"))
        == ["Waiting for the GPU. Your floodplain is still here."]
    }

    wait(3s)
    expect tab.count(css("[role=alert]")) == 0 and tab.texts(css(".almanac")) == almanac
  }
}

test "the browser doesn't ask before a reload, since a plain that's sown or has channels is saved" {
  set_time_limit(30m)
  tab = open_page(is_drawn: true)
  tab.set_gpu_drawing(false)
  tap(tab, vec2(110, 25))
  tab.press("3")
  wait(3s)
  tab.reload()
  expect tab.browser_messages().is_empty()
}

test "a browser with no GPU is told so" {
  tab = open_tab("/")
  wait(100ms)
  expect tab.is_visible("This page needs a browser with WebGPU.")
}
