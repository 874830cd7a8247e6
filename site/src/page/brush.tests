// Silting on the page. Places on the grid are tapped where the picture shows them.
import shading { vec2 }
import test_tabs { BrowserTab, TestColor, css, wait }
import ../looking { brightness, color_at, is_earth, is_grass, is_water, pass, point_at, tap }
import ../playing { paused, paused_on, world_on }
import ../rules/census { Census }
import ../rules/fixtures { at, expect_silted, mud_in, sweet_grass_in }
import ../rules/grid { Cell }
import ../rules/running { noon, run_to }
import ../rules/wetland { Wetland }
import ../save { Save }
import ../scene/bends { cell_at, middle_of }
import ../scene/figures { position_of }
import ./panels { slide_to_day }
import ./stocking { save_of }
import ./visiting { open_page, open_with, pause, reload }

with test_tabs

// Goes on from noon to the page's last frame before dusk, and pauses there.
fn go_on_till_dusk(tab: BrowserTab) -> Save {
  tab.click("Go on")
  wait(6.6s)
  pause(tab)
  wait(200ms)
  save = save_of(tab, 1)
  expect 790 < save.wetland.now.tick < 800
  save
}

// What the plain would be by the time of `later`, if it had been left alone.
fn left_alone(start: Save, later: Save) -> Wetland {
  var twin = start.wetland
  run_to(edit twin, later.wetland.now.tick)
  twin
}

fn brush(tab: BrowserTab) -> Text { tab.texts(css(".brush"))[0] }

test "a button and X switch the brush, the page shows which is on, and each plain opens on sowing" {
  set_time_limit(30m)
  tab = open_page()
  expect brush(tab) == "Sowing"

  tab.click("Sowing")
  expect brush(tab) == "Silting" and tab.has_text(css(".hint"), "to silt up a channel")

  tab.press("x")
  expect brush(tab) == "Sowing" and tab.has_text(css(".hint"), "to sow sweet grass")

  tab.press("x")
  tab.click("New floodplain")
  wait(300ms)
  expect brush(tab) == "Sowing"

  // An X in a name is only a letter.
  tab.press("a")
  wait(200ms)
  tab.click("Rename Floodplain 1")
  tab.press_in("New name", "x")
  expect brush(tab) == "Sowing"
}

test "a tap silts a channel or a pool, and the almanac and the atlas count what's left" {
  set_time_limit(30m)
  (center, less, pools) = each((at(120, 45), 10, 9), (at(58, 80), 64, 8))
  start = world_on(25, noon).save(paused)
  tab = open_with([start.to_bytes()])
  tab.press("x")
  tap(tab, middle_of(center))
  end = go_on_till_dusk(tab)
  twin = left_alone(start, end)
  expect_silted(end.wetland, twin, center)
  expect not end.wetland.pasture.has_sweet_grass() and end.album == start.album

  area = "{(Census(twin).channel_area - less).with_commas()} m² of channels"
  expect tab.texts(css(".tallies li")) == ["40 hippos", area, "{pools} new pools"]

  tab.press("a")
  wait(500ms)
  expect tab.texts(css(".plate small")) == ["Day 25 · Year 3", "{area} · {pools} new pools"]
}

// The colors of the middle of a patch, which are clear of its rim.
fn colors_at(tab: BrowserTab, center: Cell) -> List<TestColor> {
  pass(tab, 200ms)
  tab.set_gpu_drawing(false)
  grid.around(center, 2).map(cell => color_at(tab, middle_of(cell)))
}

fn is_mud(color: TestColor) -> Bool { is_earth(color) and brightness(color) < 480 }

test "a silted pool is muddy, on today's map too, until it's dry land, and a past map still has it" {
  set_time_limit(30m)
  (tab, pool) = (open_with([paused_on(25, noon)]), at(58, 80))
  tab.press("m")
  slide_to_day(tab, 24)
  yesterday = colors_at(tab, pool)
  expect yesterday.all(is_water)

  // The map's slider would be in the way of the tap.
  for key in ["m", "x"] { tab.press(key) }
  tap(tab, middle_of(pool))
  tab.press("m")
  slide_to_day(tab, 24)
  expect colors_at(tab, pool) == yesterday

  slide_to_day(tab, 25)
  expect colors_at(tab, pool).all(color => not is_water(color) and brightness(color) < 480)
  expect colors_at(tab, at(83, 72)).count(is_water) > 10

  tab.press("m")
  wait(1s)
  expect colors_at(tab, pool).count(is_mud) > 10

  _ = go_on_till_dusk(tab)
  tab.press("m")
  expect colors_at(tab, pool).all(color => not is_water(color) and brightness(color) > 550)

  slide_to_day(tab, 24)
  expect colors_at(tab, pool) == yesterday
}

test "grass that's silted at night is marked until sunrise" {
  set_time_limit(30m)
  (tab, meadow) = (open_with([paused_on(1, 2200)]), at(110, 10))
  tab.press("x")
  tap(tab, middle_of(meadow))
  tab.press("p")
  wait(2s)
  expect colors_at(tab, meadow).all(is_mud)

  wait(6s)
  expect colors_at(tab, meadow).all(is_grass)
}

test "what's silted on a paused plain outlasts a reload, which goes back to sowing" {
  set_time_limit(30m)
  start = world_on(25, noon).save(paused)
  tab = open_with([start.to_bytes()])
  tab.press("x")
  tap(tab, middle_of(at(58, 80)))
  wait(6s)
  reload(tab)
  expect brush(tab) == "Sowing"

  end = go_on_till_dusk(tab)
  expect_silted(end.wetland, left_alone(start, end), at(58, 80))
}

test "after X twice, a tap sows, and the ground is left alone" {
  set_time_limit(30m)
  start = world_on(25, noon).save(paused)
  tab = open_with([start.to_bytes()])
  for _ in 0..2 { tab.press("x") }
  tap(tab, vec2(150, 10))
  end = go_on_till_dusk(tab)
  expect end.wetland.pasture.smells_sweet(at(150, 10))
  expect end.wetland.terrain == left_alone(start, end).terrain
}

test "the keys alone silt open grass, which sows nothing and changes nothing" {
  set_time_limit(30m)
  tab = open_page()
  pause(tab)
  start = save_of(tab, 1)

  // The last X comes before the next frame, and is too late to change what S did.
  for key in ["x", "right", "right", "up", "up", "s", "x"] { tab.press(key) }
  wait(6s)
  muddy = save_of(tab, 1).wetland
  expect mud_in(muddy.terrain) == grid.around(cell_at(vec2(112, 30)), 4)
  expect muddy.terrain.bed == start.wetland.terrain.bed and muddy.pasture == start.wetland.pasture

  tab.press("p")
  wait(1s)
  pause(tab)
  end = save_of(tab, 1)
  expect end.wetland == left_alone(start, end)
}

test "while silting, a drag silts a strip, and a tap on a hippo follows it" {
  set_time_limit(30m)
  tab = open_page()
  pause(tab)
  tab.press("x")
  point_at(tab, vec2(30, 78))
  tab.pointer_down()
  point_at(tab, vec2(90, 78))
  tab.pointer_up()
  hippo = position_of(Wetland(1).hippos[14])
  tap(tab, hippo)
  wait(6s)
  expect tab.texts(css(".portrait h2")) == ["Lesedi"]

  wetland = save_of(tab, 1).wetland
  for x in 30..=90 { expect wetland.terrain.is_muddy(at(x, 78)) }
  expect mud_in(wetland.terrain).all(cell => 70 < grid.row(cell) < 86)
  expect not wetland.pasture.has_sweet_grass()
}

test "a drag with Shift only pans, and S then silts the new middle of the picture" {
  set_time_limit(30m)
  tab = open_with([paused_on(1)])
  for key in ["x", "+"] { tab.press(key) }
  tab.key_down("shift")
  tab.point_at(css("canvas"), 550.0, 125.0)
  tab.pointer_down()
  tab.point_at(css("canvas"), 650.0, 125.0)
  tab.pointer_up()
  tab.key_up("shift")
  wait(6s)
  expect save_of(tab, 1).wetland.terrain.mud.is_empty()

  tab.press("s")
  wait(6s)
  mud = mud_in(save_of(tab, 1).wetland.terrain)
  expect mud == grid.around(at(69, 50), 4) and mud.size == 69
}

test "sweet grass that's silted is still sweet once the mud has settled" {
  set_time_limit(30m)
  (tab, patch) = (open_with([paused_on(1)]), grid.around(at(110, 25), 4))
  tap(tab, middle_of(at(110, 25)))
  tab.press("x")
  tap(tab, middle_of(at(110, 25)))
  wait(6s)
  muddy = save_of(tab, 1).wetland
  expect sweet_grass_in(muddy.pasture) == patch and mud_in(muddy.terrain) == patch
  expect patch.size == 69

  tab.press("p")
  wait(1s)
  pause(tab)
  settled = save_of(tab, 1).wetland
  expect sweet_grass_in(settled.pasture) == patch and settled.terrain.mud.is_empty()
}

test "on a phone, a finger switches the brush and silts, and the toolbar fits" {
  set_time_limit(30m)
  (width, rows) = each((320, 2), (390, 2), (600, 2), (620, 1))
  tab = open_page(width, 800, has_touch_screen: true)
  for target in ["Pause", "Sowing"] { tab.tap(target) }
  tab.finger_down(css("canvas"), 100.0, 200.0)
  tab.finger_up()
  wait(6s)
  expect brush(tab) == "Silting" and mud_in(save_of(tab, 1).wetland.terrain).size == 69

  toolbar = tab.bounding_box(css(".toolbar"))
  expect toolbar.x >= 0 and toolbar.x + toolbar.width <= F64(width)
  expect Set.of(tab.bounding_boxes(css(".toolbar > *")).map(box => box.y.to_int())).size == rows
  expect not toolbar.overlaps(tab.bounding_box(css(".hint")))
}

test "the hint on silting makes way for a notice" {
  set_time_limit(30m)
  tab = open_with([[]], 390, 800)
  tab.press("x")
  expect tab.is_visible(css(".toast")) and not tab.is_visible(css(".hint"))
}

test "the field guide tells of silting, and its key" {
  set_time_limit(30m)
  tab = open_page()
  tab.press("?")
  expect tab.has_text(css("dialog"), "Switch to silting to erase a channel")
  expect tab.has_text(css("dl.shortcuts"), "Switch between sowing and silting")
}
