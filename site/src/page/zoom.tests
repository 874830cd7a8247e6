// Zooming, and fitting the plain to the window.
import shading { Vec2, vec2 }
import test_tabs { css, wait }
import ../looking {
  click_at, color_at, count_flowers, expect_plain_in, is_golden, is_grass, is_in_view, is_water,
  open_water, pass,
}
import ../rules/grid
import ../rules/wetland { Wetland }
import ../scene/bends { cell_at, middle_of }
import ../scene/plants
import ./panels { slide_to_day }
import ./visiting { open_page }

with test_tabs

test "two fingers zoom, and sow nothing" {
  set_time_limit(30m)
  (tab, water) = (open_page(is_drawn: true), open_water())
  tab.finger_down(css("canvas"), 550.0, 125.0, finger: 1)
  tab.finger_down(css("canvas"), 570.0, 125.0, finger: 2)
  tab.finger_move(css("canvas"), 670.0, 125.0, finger: 2)
  tab.finger_up(finger: 2)
  tab.finger_up(finger: 1)
  wait(200ms)
  expect not is_water(color_at(tab, water))

  tab.press("0")
  wait(200ms)
  expect is_water(color_at(tab, water)) and count_flowers(tab, vec2(112, 25)) == 0
}

// This is grass while the whole plain shows, and water once that's doubled about its middle.
fn beside_lagoon() -> Vec2 {
  terrain = Wetland(1).terrain
  found = grid.all_cells().map(middle_of).first_where(at => {
    terrain.depth(cell_at(at)) < -350
      and 700 < terrain.depth(cell_at(at.mix(vec2(80, 50), 0.5))) < 900
  })

  found else panic("no lagoon")
}

test "the + key doubles the picture about its middle, and 0 shows the whole plain again" {
  set_time_limit(30m)
  (tab, at) = (open_page(is_drawn: true), beside_lagoon())
  tab.press("+")
  wait(200ms)
  expect is_water(color_at(tab, at))

  tab.press("0")
  wait(200ms)
  expect is_grass(color_at(tab, at))
}

test "a wide window opens filled, and 0 gives it margins, where a tap sows nothing" {
  set_time_limit(30m)
  tab = open_page(1600, 700, is_drawn: true)
  expect_plain_in(tab, 0, 0, 1600, 700)

  tab.press("0")
  click_at(tab, 100.0, 350.0)
  wait(200ms)
  expect_plain_in(tab, 240, 0, 1120, 700)
  expect tab.count(css(".hint")) == 1

  // There are seven pixels to a cell.
  click_at(tab, 243.0, 350.0)
  wait(200ms)
  sites = grid.around(cell_at(vec2(0.4, 50)), 2).map(plants.site_in).filter(is_in_view)
  flowers = sites.count(
    at => is_golden(tab.color_at(css("canvas"), 240.0 + F64(at.x) * 7.0, F64(at.y) * 7.0))
  )

  expect flowers > sites.size / 2 and tab.count(css(".hint")) == 0
}

test "a phone shows the whole plain, on a past day's map too, and still does once it's turned" {
  set_time_limit(30m)
  tab = open_page(390, 800, is_drawn: true)
  expect_plain_in(tab, 0, 0, 390, 800)

  tab.press("0")
  tab.press("3")
  pass(tab, 3s)
  expect_plain_in(tab, 0, 278, 390, 244)

  tab.press("p")
  tab.click("Show the map")
  slide_to_day(tab, 1)
  wait(200ms)
  expect tab.texts(css(".timeline span")) == ["Day 1"]
  expect_plain_in(tab, 0, 278, 390, 244)

  tab.resize(800, 390)
  wait(200ms)
  expect_plain_in(tab, 88, 0, 624, 390)
}

test "a window of the plain's own shape has no margin" {
  set_time_limit(30m)
  tab = open_page(1280, 800, is_drawn: true)
  tab.press("0")
  wait(200ms)
  expect_plain_in(tab, 0, 0, 1280, 800)
}

test "the + key still zooms after a button has been pressed" {
  set_time_limit(30m)
  tab = open_page(is_drawn: true)
  tab.click("Pause")
  tab.press("+")
  wait(200ms)
  expect is_water(color_at(tab, beside_lagoon()))
}

test "the zoom keys work from every control, and the slider keeps its arrows" {
  set_time_limit(30m)
  (tab, at) = (open_page(is_drawn: true), beside_lagoon())
  tab.press("m")
  tab.press("3")
  pass(tab, 3s)
  tab.press("p")
  for k in 0..tab.count(css("button, input")) {
    tab.press("tab")
    tab.press(if k % 2 == 0 { "+" } else { "0" })
    wait(200ms)
    expect is_water(color_at(tab, at)) == (k % 2 == 0)
  }

  tab.press("0")
  tab.press("+")
  for _ in 0..3 { tab.press_in("Look back", "left") }
  wait(200ms)
  expect tab.texts(css(".timeline span")) == ["Day 1"] and is_water(color_at(tab, at))

  for _ in 0..3 { tab.press_in("Field guide", "left") }
  wait(200ms)
  expect not is_water(color_at(tab, at))
}
