// The panels that are laid over the plain, and their buttons and keys.
import shading { vec2 }
import test_tabs { css, wait }
import ./looking { brightness, color_at, is_grass, is_hide, pass, tap }
import ./page/stocking { save_of }
import ./page/visiting { open_page }
import ./rules/census { Census }
import ./rules/running { morning, wetland_on }
import ./rules/wetland { Wetland }
import ./scene/bends { middle_of }
import ./scene/figures { position_of }

with test_tabs

test "the almanac gives the date, the tallies, and nutrients that add up" {
  set_time_limit(30m)
  tab = open_page(is_drawn: true)
  expect tab.texts(css(".today")) == ["Day 1 · The rains · Year 1"]
  expect tab.texts(css(".tallies li")) == ["26 hippos", "0 m² of channels", "0 new pools"]

  // Nothing is eaten or dropped while the herd rests, so the exact tick doesn't matter.
  pass(tab, 34s)
  Census { eaten, carried, dropped, .. } = Census(wetland_on(2, morning))
  expect tab.texts(css(".today")) == ["Day 2 · The rains · Year 1"]
  expect tab.texts(css(".ledger")) == ["{eaten} kg eaten = {carried} in hippos + {dropped} dropped"]
  expect carried > 0 and dropped > 0 and carried != dropped
}

test "the almanac folds to one line, by its button or a key" {
  set_time_limit(30m)
  tab = open_page()
  tab.click("Fold the almanac")
  expect tab.texts(css(".today")) == ["Day 1 · The rains · Year 1"]
  expect tab.count(css(".tallies")) == 0 and tab.bounding_box(css(".almanac")).height < 40

  tab.press("l")
  expect tab.count(css(".tallies")) == 1 and tab.bounding_box(css(".almanac")).height > 100
}

test "on a phone, the panels and the atlas fit the window, and a finger can use them" {
  set_time_limit(30m)
  width = each(320, 390)
  tab = open_page(width, 800, has_touch_screen: true)
  tab.set_storage_full(true)
  for target in ["Pause", "Show the map", "Follow a hippo"] { tab.tap(target) }
  wait(200ms)
  panels = tab.bounding_boxes(css(".panel"))
  expect panels.size == 5
  for i, panel in panels {
    expect panel.x >= 0 and panel.x + panel.width <= F64(width)
    expect not panels[..i].any(other => other.overlaps(panel))
  }

  tab.set_storage_full(false)
  for target in ["Fold the almanac", "Atlas", "Rename Floodplain 1"] { tab.tap(target) }
  tab.type("New name", "W".repeat(40))
  expect not tab.overflows_horizontally(css(".atlas"))

  tab.tap("Save")
  wait(200ms)
  expect tab.texts(css(".plate b")) == ["W".repeat(40)]
  expect not tab.overflows_horizontally(css(".atlas"))
}

test "the field guide tells of the atlas, the picture and the almanac, and their keys" {
  set_time_limit(30m)
  tab = open_page()
  tab.press("?")
  expect tab.has_text(css("dialog"), "Every plain is kept in the atlas")
  for label in ["Open the atlas", "Save the picture", "Fold or unfold the almanac"] {
    expect tab.has_text(css("dl.shortcuts"), label)
  }
}

test "the buttons and keys pause the world and hurry it, and a time lapse has no nights" {
  set_time_limit(30m)
  (tab, meadow) = (open_page(is_drawn: true), vec2(150, 10))
  by_day = brightness(color_at(tab, meadow))
  tab.click("Pause")
  pass(tab, 7s)
  expect tab.texts(css(".today")) == ["Day 1 · The rains · Year 1"]

  tab.click("4×")
  pass(tab, 2s)
  expect tab.texts(css(".today")) == ["Night 1 · The rains · Year 1"]

  tab.press("3")
  pass(tab, 8s)
  expect tab.texts(css(".today")) == ["Night 4 · High water · Year 1"]
  expect brightness(color_at(tab, meadow)) > by_day * 3 / 4 and is_grass(color_at(tab, meadow))
}

test "a new floodplain starts from the first day, and the old one is kept" {
  set_time_limit(30m)
  tab = open_page(is_drawn: true)
  tab.set_gpu_drawing(false)
  tab.press("3")
  wait(1s)
  tab.press("p")
  wait(200ms)
  expect tab.texts(css(".today")) == ["Night 1 · The rains · Year 1"]

  tab.click("New floodplain")
  wait(300ms)
  expect tab.texts(css(".today")) == ["Day 1 · The rains · Year 1"]
  expect save_of(tab, 1).wetland.now.is_night() and save_of(tab, 2).seed != 1

  tab.click("Field guide")
  expect tab.is_visible("Pause or go on")
  tab.click("Back to the hippos")
  expect not tab.is_visible("Pause or go on")
}

test "a tap on a hippo follows it, and shows the way home that it remembers" {
  set_time_limit(30m)
  tab = open_page(is_drawn: true)
  tap(tab, position_of(Wetland(1).hippos[14]))
  pass(tab, 3s)
  expect tab.texts(css(".portrait h2")) == ["Lesedi"]
    and tab.has_text(css(".portrait p"), "Resting in")
  expect tab.count(css(".gauge")) == 0

  // This hippo stays clear of the edges, so the camera can keep it in the middle of the window.
  pass(tab, 16.3s)
  expect is_hide(color_at(tab, vec2(80, 50)))

  tab.press("p")
  tab.press("0")
  wait(200ms)
  trail = wetland_on(1, 1610).hippos[14].trail
  way_home = (F64(trail.return_time()) / 60.0).to_fixed(1)
  expect tab.texts(css(".gauge span")) == ["Night left", "Way home"]
  expect tab.texts(css(".gauge b")) == ["13.2 s", "{way_home} s"]
  expect trail.marks.count(mark => color_at(tab, middle_of(mark.cell)).r > 170)
    > trail.marks.size / 2

  tab.click("Follow a hippo")
  wait(200ms)
  expect tab.texts(css(".portrait h2")) == ["Barrel"]

  tab.press("escape")
  wait(200ms)
  expect tab.count(css(".portrait")) == 0
}
