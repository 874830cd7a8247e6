// Slips of the hand, which must neither sow nor silt.
import shading { vec2 }
import test_tabs { BrowserTab, css, wait }
import ../looking { point_at, tap }
import ../rules/fixtures { at, mud_in }
import ../rules/grid
import ../rules/wetland { Wetland }
import ../scene/bends { cell_at, middle_of }
import ./stocking { open_with, paused_on, save_of }

with test_tabs

// Hiding the tab saves its plain.
fn wetland_in(tab: BrowserTab) -> Wetland {
  tab.hide()
  wait(100ms)
  tab.show()
  save_of(tab, 1).wetland
}

fn is_untouched(wetland: Wetland) -> Bool {
  wetland.terrain.mud.is_empty() and not wetland.pasture.has_sweet_grass()
}

test "a past day's map takes no tap, drag or S, and says why, but today's does" {
  set_time_limit(30m)
  (tab, why) = (open_with([paused_on(25)]), "Only today's map can be sown or silted.")
  tab.press("m")
  tab.type("Look back", "3")
  for _ in 0..2 {
    tab.press("x")
    tap(tab, middle_of(at(120, 45)))
    point_at(tab, vec2(12, 58))
    tab.pointer_down()
    point_at(tab, vec2(40, 74))
    tab.pointer_up()
    tab.press("s")
  }

  expect tab.is_visible(why)

  // It's today again before the next frame, which is too late for those.
  tab.type("Look back", "24")
  expect is_untouched(wetland_in(tab)) and not tab.is_visible(why)

  tab.press("x")
  tap(tab, middle_of(at(120, 45)))
  expect mud_in(wetland_in(tab).terrain).size == 69
}

test "a double click on the open plain's row leaves the ground behind it alone" {
  set_time_limit(30m)
  tab = open_with([paused_on(1)])
  for key in ["x", "a"] { tab.press(key) }
  wait(200ms)
  tab.double_click(css(".plate"))
  expect is_untouched(wetland_in(tab)) and tab.count(css(".atlas, .portrait")) == 0
}

test "a pinch whose first finger slides before the second lands only zooms" {
  set_time_limit(30m)
  (tab, ground) = (open_with([paused_on(1)]), css("canvas"))
  tab.press("x")
  tab.finger_down(ground, 530.0, 125.0)
  tab.finger_move(ground, 550.0, 125.0)
  wait(100ms)
  tab.finger_down(ground, 600.0, 125.0, finger: 2)
  tab.finger_move(ground, 650.0, 125.0, finger: 2)
  for finger in [1, 2] { tab.finger_up(finger: finger) }
  expect is_untouched(wetland_in(tab))

  // The picture has doubled about the first finger, which was at (110, 25).
  (key, tapped) = each(("escape", vec2(120, 25)), ("0", vec2(130, 25)))
  tab.press(key)
  tab.finger_down(ground, 650.0, 125.0)
  tab.finger_up()
  mud = mud_in(wetland_in(tab).terrain)
  expect mud == grid.around(cell_at(tapped), 4) and mud.size == 69
}
