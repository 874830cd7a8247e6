import test_tabs { BrowserTab, css, wait }
import ../forgery { with_a_gram_more_eaten, with_hippo_resting_on_land }
import ../looking { is_water }
import ../rules/grid
import ../scene/bends { middle_of }
import ./stocking {
  open_undrawn, open_with, pause, paused_on, plain_on, reload, save_of, stored, today,
}

with test_tabs

fn open_atlas(tab: BrowserTab) {
  tab.press("a")
  wait(200ms)
}

fn names(tab: BrowserTab) -> List<Text> { tab.texts(css(".plate b")) }

fn choose(tab: BrowserTab, name: Str) {
  tab.click(css(".plate", showing: name))
  wait(200ms)
}

test "the atlas gives each plain's name, date, channels and pools, and a map of its own" {
  set_time_limit(12m)
  older = plain_on(13, seed: 2).wetland
  census = Census(older)
  tab = open_with([paused_on(1), paused_on(13, seed: 2)])
  tab.set_gpu_drawing(true)
  tab.click("Atlas")
  wait(200ms)
  expect names(tab) == ["Floodplain 1", "Floodplain 2"] and census.new_pools == 1
  expect tab.texts(css(".plate small")) == [
    "Day 1 · Year 1",
    "0 m² of channels · 0 new pools",
    "Day 13 · Year 2",
    "{census.channel_area.with_commas()} m² of channels · 1 new pool",
  ]

  (first, second) = (css("li:nth-child(1) canvas"), css("li:nth-child(2) canvas"))
  at = middle_of(older.new_pools()[0]) * F32(tab.bounding_box(first).width) / grid.columns
  expect is_water(tab.color_at(second, F64(at.x), F64(at.y)))
  expect not is_water(tab.color_at(first, F64(at.x), F64(at.y)))
}

test "choosing a plain opens it at its own pace, puts it first, and stops time on the last" {
  set_time_limit(12m)
  tab = open_with([paused_on(1), paused_on(2), paused_on(3)])
  tab.press("2")
  wait(1s)
  open_atlas(tab)
  choose(tab, "Floodplain 3")
  put_away = stored(tab, 1)
  expect today(tab) == "Day 3" and tab.is_visible("Go on") and tab.count(css(".atlas")) == 0
  expect save_of(tab, 1).wetland.now.tick > 680

  tab.press("3")
  wait(3s)
  reload(tab)
  open_atlas(tab)
  expect names(tab) == ["Floodplain 3", "Floodplain 1", "Floodplain 2"]
  expect tab.texts(css("[aria-current] b")) == ["Floodplain 3"] and stored(tab, 1) == put_away

  choose(tab, "Floodplain 1")
  expect today(tab) == "Day 1" and tab.attribute("4×", "aria-pressed") == "true"
  expect tab.is_visible("Pause")
}

test "choosing another plain asks first if the open one can't be saved" {
  set_time_limit(12m)
  tab = open_with([paused_on(1), paused_on(2)])
  tab.set_storage_full(true)
  tab.press("s")
  open_atlas(tab)
  choose(tab, "Floodplain 2")
  tab.click("Cancel")
  wait(200ms)
  expect today(tab) == "Day 1" and tab.count(css(".unsaved")) == 1

  open_atlas(tab)
  choose(tab, "Floodplain 2")
  tab.click("Leave")
  wait(200ms)
  expect today(tab) == "Day 2" and tab.count(css(".unsaved")) == 0
}

test "the atlas marks three of four saves as damaged, won't open them, and leaves them untouched" {
  set_time_limit(12m)
  sound = paused_on(2)
  damaged = [
    sound[..sound.size / 2],
    with_hippo_resting_on_land(sound),
    with_a_gram_more_eaten(sound),
  ]
  tab = open_with(damaged + [sound])
  tab.set_frame_rate(1)
  open_atlas(tab)
  wait(1m)
  expect tab.texts(css(".plate:disabled b")) == ["Floodplain 1", "Floodplain 2", "Floodplain 3"]
  expect tab.texts(css(".plate .badge")) == ["Open", "Damaged", "Damaged", "Damaged"]
  for i, saved in damaged { expect stored(tab, i + 1) == saved }
}
