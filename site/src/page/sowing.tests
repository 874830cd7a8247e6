// Sowing on the page. Silting is in brush.tests.
import shading { direction, vec2 }
import test_tabs { css, wait }
import ../looking {
  brightness, color_at, count_flowers, is_grass, is_water, open_water, pass, point_at, tap,
}
import ./visiting { open_page }

with test_tabs

test "a tap sows a patch of sweet grass, and a drag sows a strip" {
  set_time_limit(30m)
  tab = open_page(is_drawn: true)
  expect count_flowers(tab, vec2(110, 25)) == 0 and tab.has_text(css(".hint"), "sow sweet grass")

  tap(tab, vec2(110, 25))
  point_at(tab, vec2(30, 68))
  tab.pointer_down()
  point_at(tab, vec2(90, 68))
  tab.pointer_up()
  wait(200ms)
  expect [vec2(110, 25), vec2(30, 68), vec2(60, 68)].all(at => count_flowers(tab, at) >= 7)
  expect count_flowers(tab, vec2(60, 59)) == 0 and tab.count(css(".hint")) == 0
}

test "the keys can sow at the edge of the plain, as a tap can" {
  set_time_limit(30m)
  tab = open_page(is_drawn: true)
  tab.set_gpu_drawing(false)
  for _ in 0..3 { tab.press("+") }
  for _ in 0..40 { tab.press("right") }
  for _ in 0..9 { tab.press("up") }
  tab.press("s")
  tab.press("0")
  pass(tab, 300ms)
  expect count_flowers(tab, vec2(157, 35)) >= 7

  // The ring moves a tenth of the picture, and Escape puts it away.
  tab.press("left")
  wait(200ms)
  expect brightness(color_at(tab, vec2(140, 35))) > 500

  tab.press("escape")
  wait(200ms)
  expect is_grass(color_at(tab, vec2(140, 35)))
}

test "a tap sends out a ring, even on water, where nothing can be sown" {
  set_time_limit(30m)
  (tab, water) = (open_page(is_drawn: true), open_water())
  tab.press("p")

  // Lilies and hippos float over the ring, so this looks only where the water is clear.
  rim = List
    .filled_by(8, k => water + direction(F32(k) * 0.8) * 3)
    .filter(at => color_at(tab, at).r < 70 and is_water(color_at(tab, at)))
  before = rim.map(at => color_at(tab, at).r)
  tap(tab, water)
  wait(200ms)
  expect rim.size >= 3
  for k, at in rim { expect color_at(tab, at).r > before[k] }
}
