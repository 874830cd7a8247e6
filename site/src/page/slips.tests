// Slips of the hand, which must neither sow nor silt.
import shading { vec2 }
import test_tabs { BrowserTab, css, wait }
import ../looking { click_at, point_at, tap }
import ../playing { paused_on }
import ../rules/fixtures { at, mud_in }
import ../rules/grid
import ../rules/wetland { Wetland }
import ../scene/bends { cell_at, middle_of }
import ./panels { slide_to_day }
import ./stocking { save_of }
import ./visiting { open_with }

with test_tabs

// Hiding the tab saves its plain.
fn wetland_in(tab: BrowserTab) -> Wetland {
  tab.hide()
  wait(100ms)
  tab.show()
  save_of(tab, 1).wetland
}

fn is_untouched(wetland: Wetland) -> Bool {
  wetland.terrain.mud.is_empty() and not wetland.pasture.has_sweet_grass()
}

test "a past day's map takes no tap, drag or S, and says why, but today's does" {
  set_time_limit(30m)
  (tab, why) = (open_with([paused_on(25)]), "Only today's map can be sown or silted.")
  tab.press("m")
  slide_to_day(tab, 4)
  for _ in 0..2 {
    tab.press("x")
    tap(tab, middle_of(at(120, 45)))
    point_at(tab, vec2(12, 58))
    tab.pointer_down()
    point_at(tab, vec2(40, 74))
    tab.pointer_up()
    tab.press("s")
  }

  expect tab.is_visible(why)

  // It's today again before the next frame, which is too late for those.
  slide_to_day(tab, 25)
  expect is_untouched(wetland_in(tab)) and not tab.is_visible(why)

  tab.press("x")
  tap(tab, middle_of(at(120, 45)))
  expect mud_in(wetland_in(tab).terrain).size == 69
}

test "a tap on a past day's map doesn't follow the hippo that's there today" {
  set_time_limit(30m)
  tab = open_with([paused_on(25)])
  tab.press("m")
  slide_to_day(tab, 4)
  click_at(tab, 367.0, 202.0)
  wait(200ms)
  expect tab.texts(css(".timeline span")) == ["Day 4"] and tab.count(css(".portrait")) == 0

  slide_to_day(tab, 25)
  click_at(tab, 367.0, 202.0)
  wait(200ms)
  expect tab.texts(css(".portrait h2")) == ["Lesedi"] and is_untouched(wetland_in(tab))
}

test "a double click on the open plain's row leaves the ground behind it alone" {
  set_time_limit(30m)
  tab = open_with([paused_on(1)])
  for key in ["x", "a"] { tab.press(key) }
  wait(200ms)
  tab.double_click(css(each(".plate", ".plate canvas")))
  expect is_untouched(wetland_in(tab)) and tab.count(css(".atlas, .portrait")) == 0
}

fn center_of(tab: BrowserTab, target: Str) -> (F64, F64) {
  box = tab.bounding_box(target)
  (box.x + box.width / 2, box.y + box.height / 2)
}

test "a third click leaves the ground alone too, though it's over half a second after the first" {
  set_time_limit(30m)
  tab = open_with([paused_on(1)])
  for key in ["x", "a"] { tab.press(key) }
  wait(200ms)
  (x, y) = center_of(tab, css(".plate"))
  tab.click(css(".plate"))
  for _ in 0..2 {
    wait(300ms)
    click_at(tab, x, y)
  }

  expect is_untouched(wetland_in(tab)) and tab.count(css(".atlas, .portrait")) == 0
}

test "a quick click that's 60 pixels from a button is meant for the ground" {
  set_time_limit(30m)
  tab = open_with([paused_on(1)])
  tab.press("x")
  (x, y) = center_of(tab, "Fold the almanac")
  tab.click("Fold the almanac")
  wait(200ms)
  click_at(tab, x + 60, y)
  expect mud_in(wetland_in(tab).terrain).size == 69
}

test "two quick clicks on the ground are two taps" {
  set_time_limit(30m)
  tab = open_with([paused_on(1)])
  tab.press("x")
  places = [vec2(110, 25), vec2(114, 25)]
  for place in places { tap(tab, place) }
  patches = places.flat_map(place => grid.around(cell_at(place), 4))
  expect mud_in(wetland_in(tab).terrain) == grid.all_cells().filter(cell => patches.has(cell))
}

test "a finger's stroke that's interrupted silts nothing, then or with the next tap" {
  set_time_limit(30m)
  (tab, ground) = (open_with([paused_on(1)]), css("canvas"))
  tab.press("x")
  tab.finger_down(ground, 530.0, 125.0)
  tab.finger_move(ground, 580.0, 125.0)
  wait(100ms)
  tab.cancel_touch()
  expect is_untouched(wetland_in(tab))

  tab.finger_down(ground, 700.0, 60.0)
  tab.finger_up()
  mud = mud_in(wetland_in(tab).terrain)
  expect mud == grid.around(cell_at(vec2(140, 12)), 4) and mud.size == 69
}

test "a pinch whose first finger slides before the second lands only zooms" {
  set_time_limit(30m)
  (tab, ground) = (open_with([paused_on(1)]), css("canvas"))
  tab.press("x")
  tab.finger_down(ground, 530.0, 125.0)
  tab.finger_move(ground, 550.0, 125.0)
  wait(100ms)
  tab.finger_down(ground, 600.0, 125.0, finger: 2)
  tab.finger_move(ground, 650.0, 125.0, finger: 2)
  for finger in [1, 2] { tab.finger_up(finger: finger) }
  expect is_untouched(wetland_in(tab))

  // The picture has doubled about the first finger, which was at (110, 25).
  (key, tapped) = each(("escape", vec2(120, 25)), ("0", vec2(130, 25)))
  tab.press(key)
  tab.finger_down(ground, 650.0, 125.0)
  tab.finger_up()
  mud = mud_in(wetland_in(tab).terrain)
  expect mud == grid.around(cell_at(tapped), 4) and mud.size == 69
}

// The second click lands a little way off, on whatever is there by then.
fn click_twice(tab: BrowserTab, target: Str, is_by_finger: Bool, gap: Duration = 400ms) {
  box = tab.bounding_box(target)
  (x, y) = (box.x + box.width / 2 + 3, box.y + box.height / 2 - 3)
  if is_by_finger { tab.tap(target) } else { tab.click(target) }
  wait(gap)
  if is_by_finger {
    tab.finger_down(css("body"), x, y)
    tab.finger_up()
  } else {
    tab.point_at(css("body"), x, y)
    tab.pointer_down()
    tab.pointer_up()
  }
}

test "a double click on anything that closes leaves the ground alone, but a later click doesn't" {
  set_time_limit(30m)
  (tab, is_by_finger) = (open_with([paused_on(1)], 1000, 800), each(false, true))
  if is_by_finger { tab.press("x") }
  closers: List<(List<Text>, Text)> = [
    (["Field guide"], "Back to the hippos"),
    (["Follow a hippo"], "Stop following"),
    ([], "Fold the almanac"),
    ([], "Unfold the almanac"),
    (["Atlas"], css(".plate")),
    (["Atlas", "Copy Floodplain 1"], "Back to the hippos"),
    ([], "Dismiss"),
  ]

  for (openers, closer) in closers {
    for opener in openers {
      tab.click(opener)
      wait(200ms)
    }

    tab.focus(closer)
    click_twice(tab, closer, is_by_finger)
    expect is_untouched(wetland_in(tab))
  }

  click_twice(tab, "Fold the almanac", is_by_finger, gap: 600ms)
  expect not is_untouched(wetland_in(tab))
}

test "however far a finger slides, it's a stroke only if it lifts or goes on for 0.3 seconds" {
  set_time_limit(30m)
  (tab, ground) = (open_with([paused_on(1)]), css("canvas"))
  if each(false, true) { tab.press("x") }
  var y = 20.0
  for (time, is_pinch) in [(0ms, true), (250ms, true), (0ms, false), (350ms, true)] {
    for distance in [20.0, 150.0] {
      was = wetland_in(tab)
      tab.finger_down(ground, 450.0, y)
      tab.finger_move(ground, 450.0 + distance, y)
      wait(time)
      tab.finger_move(ground, 455.0 + distance, y)
      if is_pinch {
        tab.finger_down(ground, 700.0, y, finger: 2)
        tab.finger_up(finger: 2)
      }

      tab.finger_up()
      expect (wetland_in(tab) == was) == (is_pinch and time < 300ms)
      y += 20.0
    }
  }
}
