import shading { Vec2, vec2 }
import test_tabs { BrowserTab, TestColor, css, wait }
import ./looking { brightness, color_at, is_earth, is_margin, is_water, tap }
import ./page/panels { slide_to_day, today }
import ./page/stocking { save_of }
import ./page/visiting { open_page, open_with, pause }
import ./playing { paused, paused_on, world_on }
import ./png { Png }
import ./rules/fixtures { at }
import ./scene/bends { middle_of }

with test_tabs

expect Caption { name: "Floodplain 1", date: Calendar { day: 12 }, legend: [] }.title()
  == "Floodplain 1 · Day 13 · Year 2"

fn Png.at(self, place: Vec2) -> TestColor {
  @color_at((place.x * 12).to_int_clamped(0, 1919), (place.y * 12).to_int_clamped(0, 1199))
}

fn Png.row(self, y: Int) -> List<TestColor> { List.filled_by(@width, x => @color_at(x, y)) }

fn is_ink(color: TestColor) -> Bool { brightness(color) < 200 }

fn longest_run_of_ink(row: [TestColor]) -> Int {
  var longest = 0, run = 0
  for color in row {
    run = if is_ink(color) { run + 1 } else { 0 }
    longest = max(longest, run)
  }

  longest
}

fn has_color(row: [TestColor], hex: Int) -> Bool {
  row.any(color => (color.r << 16) + (color.g << 8) + color.b == hex)
}

fn save_picture(tab: BrowserTab, file_name: Str) -> Png {
  count = tab.downloads().size
  tab.set_gpu_drawing(true)
  tab.press("d")
  wait(100ms)
  tab.set_gpu_drawing(false)
  wait(2s)
  expect tab.downloads().size == count + 1 and tab.downloads()[count].name == file_name
  Png(tab.downloads()[count].body)
}

fn view_of(tab: BrowserTab) -> List<TestColor> {
  tab.set_gpu_drawing(true)
  wait(200ms)
  List.filled_by(20, k => tab.color_at(css("canvas"), F64(k * 19), F64(k * 39)))
}

test "README.md's first visit sows grass, sees a channel run toward it, and saves the picture" {
  set_time_limit(30m)
  tab = open_page()

  // A reader may not sow until after the first dusk.
  delay = each(2s, 20s)
  wait(delay)
  tap(tab, vec2(80, 75))
  tab.click("4×")

  // This is until noon, when the light doesn't tint the water.
  wait(40s - delay / 4)
  pause(tab)
  expect today(tab) == "Day 5"

  png = save_picture(tab, "Floodplain 1, day 5.png")
  terrain = save_of(tab, 1).wetland.terrain
  channel = grid.around(at(80, 65), 10)
    .filter(cell => terrain.land.heights[cell] > 200 and terrain.depth(cell) >= 400)
  expect channel.size > 50

  // Lilies and hippos cover some of it.
  expect channel.count(cell => is_water(png.at(middle_of(cell)))) > channel.size / 2
}

test "a phone that's zoomed in on a past day's map saves all of that map, with its legend" {
  set_time_limit(30m)
  world = world_on(30)
  tab = open_with([world.save(paused).to_bytes()], 390, 800)
  for key in ["+", "+", "left", "m"] { tab.press(key) }
  slide_to_day(tab, 13)
  seen = view_of(tab)
  png = save_picture(tab, "Floodplain 1, day 13.png")
  expect png.width == 1920 and png.height > 1200 and view_of(tab) == seen

  // The map has the channels of day 13, and not those that have come since.
  (then, now) = (world.album.page(12)?.bed else [], world.wetland.terrain.bed)
  channels = grid.all_cells().filter(cell => then[cell] < -600)
  later = grid.all_cells()
    .filter(cell => now[cell] < -400 and grid.around(cell, 1).all(near => then[near] > 200))
  expect channels.all(cell => is_water(png.at(middle_of(cell)))) and channels.size > 500
  expect later.all(cell => not is_water(png.at(middle_of(cell)))) and later.size > 20
  expect (png.row(0) + png.row(1199)).all(
    color => not is_margin(color) and color != png.color_at(0, 1200)
  )

  // The caption has writing on the left, the bar on the right, and the legend below those.
  expect png.row(1255)[..800].count(is_ink) > 50 and longest_run_of_ink(png.row(1255)) == 240
  expect [0x2f76b8, 0xcfdcab, 0x94b781].all(hex => has_color(png.row(1324), hex))
  expect not has_color(png.row(1324), 0xd6455d)

  // Today's map has hippos, and so does its legend.
  slide_to_day(tab, 30)
  current = save_picture(tab, "Floodplain 1, day 30.png")
  expect has_color(current.row(1324), 0xd6455d)
  expect world.save(paused).figures.all(figure => current.at(figure.at()).r > 180)
}

test "the living picture is the same whatever the window shows, and has no markers" {
  set_time_limit(30m)
  var world = world_on(2)
  for _ in 0..12 { world.advance(0.125, :galloping) }
  tab = open_with([world.save(paused).to_bytes()], 900, 400)
  wait(1s)
  plain = save_picture(tab, "Floodplain 1, day 2.png")
  expect plain.width == 1920 and longest_run_of_ink(plain.row(1255)) == 240
  expect is_water(plain.at(world.wetland.terrain.land.lagoons[0].center))
  expect not (plain.row(0) + plain.row(1199)).any(is_margin)

  // It sows in the lagoon, which only makes a ring, follows a hippo that's out, and aims the keys.
  tab.press("a")
  tab.click("Rename Floodplain 1")
  tab.type("New name", "Oxbow")
  for key in ["enter", "escape"] { tab.press(key) }
  tab.point_at(css("canvas"), 428.0, 160.0)
  tab.pointer_down()
  tab.pointer_up()
  for key in ["f", "+", "right"] { tab.press(key) }
  marked = save_picture(tab, "Oxbow, day 2.png")
  for y in 0..1200 { expect marked.row(y) == plain.row(y) }
}

test "neither the living picture nor today's map is saved with the mark of mud" {
  set_time_limit(30m)
  tab = open_with([paused_on(2)])
  if each(false, true) { tab.press("m") }
  wait(1s)
  clean = save_picture(tab, "Floodplain 1, day 2.png")

  tab.press("x")
  tap(tab, vec2(110, 25))
  muddy = save_picture(tab, "Floodplain 1, day 2.png")
  expect is_earth(color_at(tab, vec2(110, 25))) and brightness(color_at(tab, vec2(110, 25))) < 480
  for y in 0..1200 { expect muddy.row(y) == clean.row(y) }
}
