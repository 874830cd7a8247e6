import shading { vec2 }
import test_tabs { BrowserTab, css, wait }
import ../forgery { damaged_three_ways }
import ../looking { is_water, tap }
import ../playing { paused_on, world_on }
import ../rules/grid
import ../save { Save }
import ../scene/bends { middle_of }
import ./panels { today }
import ./stocking { clear_storage, save_of, stored }
import ./visiting { open_page, open_with, pause, reload }

with test_tabs

fn open_atlas(tab: BrowserTab) {
  tab.press("a")
  wait(200ms)
}

fn names(tab: BrowserTab) -> List<Text> { tab.texts(css(".plate b")) }

fn choose(tab: BrowserTab, name: Str) {
  tab.click(css(".plate b", text: name))
  wait(200ms)
}

test "the atlas gives each plain's name, date, channels and pools, and a map of its own" {
  set_time_limit(30m)
  older = world_on(13, seed: 2).wetland
  census = Census(older)
  tab = open_with([paused_on(1), paused_on(13, seed: 2)])
  tab.set_gpu_drawing(true)
  tab.click("Atlas")
  wait(200ms)
  expect names(tab) == ["Floodplain 1", "Floodplain 2"] and census.new_pools == 1
  expect tab.texts(css(".plate small")) == [
    "Day 1 · Year 1",
    "0 m² of channels · 0 new pools",
    "Day 13 · Year 2",
    "{census.channel_area.with_commas()} m² of channels · 1 new pool",
  ]

  (first, second) = (css("li:nth-child(1) canvas"), css("li:nth-child(2) canvas"))
  at = middle_of(older.new_pools()[0]) * F32(tab.bounding_box(first).width) / grid.columns
  expect is_water(tab.color_at(second, F64(at.x), F64(at.y)))
  expect not is_water(tab.color_at(first, F64(at.x), F64(at.y)))
}

test "choosing a plain opens it at its own pace, puts it first, and stops time on the last" {
  set_time_limit(30m)
  tab = open_with([paused_on(1), paused_on(2), paused_on(3)])
  tab.press("2")
  wait(1s)
  open_atlas(tab)
  choose(tab, "Floodplain 3")
  put_away = stored(tab, 1)
  expect today(tab) == "Day 3" and tab.is_visible("Go on") and tab.count(css(".atlas")) == 0
  expect save_of(tab, 1).wetland.now.tick > 680

  tab.press("3")
  wait(3s)
  reload(tab)
  open_atlas(tab)
  expect names(tab) == ["Floodplain 3", "Floodplain 1", "Floodplain 2"]
  expect tab.texts(css("[aria-current] b")) == ["Floodplain 3"] and stored(tab, 1) == put_away

  choose(tab, "Floodplain 1")
  expect today(tab) == "Day 1" and tab.attribute("4×", "aria-pressed") == "true"
  expect tab.is_visible("Pause")
}

test "choosing another plain asks first if the open one can't be saved" {
  set_time_limit(30m)
  tab = open_with([paused_on(1), paused_on(2)])
  tab.set_storage_full(true)
  tab.press("s")
  open_atlas(tab)
  choose(tab, "Floodplain 2")
  tab.click("Cancel")
  wait(200ms)
  expect today(tab) == "Day 1" and tab.count(css(".unsaved")) == 1

  open_atlas(tab)
  choose(tab, "Floodplain 2")
  tab.click("Leave")
  wait(200ms)
  expect today(tab) == "Day 2" and tab.count(css(".unsaved")) == 0
}

test "the atlas marks three of four saves as damaged, won't open them, and leaves them untouched" {
  set_time_limit(30m)
  sound = paused_on(2)
  damaged = damaged_three_ways(sound)
  tab = open_with(damaged + [sound])
  tab.set_frame_rate(1)
  open_atlas(tab)
  wait(1m)
  expect tab.texts(css(".plate:disabled b")) == ["Floodplain 1", "Floodplain 2", "Floodplain 3"]
  expect tab.texts(css(".plate .badge")) == ["Open", "Damaged", "Damaged", "Damaged"]
  for i, saved in damaged { expect stored(tab, i + 1) == saved }
}

fn rename(tab: BrowserTab, name: Str, typed: Str) {
  tab.click("Rename {name}")
  tab.type("New name", typed)
  tab.press("enter")
}

fn click_and_wait(tab: BrowserTab, target: Str) {
  tab.click(target)
  wait(200ms)
}

test "a copy is sown and run for two years, and the plain that it came from is as it was" {
  set_time_limit(30m)
  original = paused_on(25)
  tab = open_with([original])
  open_atlas(tab)
  click_and_wait(tab, "Copy Floodplain 1")
  expect save_of(tab, 2).wetland == save_of(tab, 1).wetland

  rename(tab, "Floodplain 2", "Eastern lure")
  choose(tab, "Eastern lure")
  tap(tab, vec2(150, 50))
  tab.press("3")
  wait(60s)
  pause(tab)
  open_atlas(tab)
  expect names(tab) == ["Eastern lure", "Floodplain 1"]
  expect tab.texts(css(".plate small:first-of-type")) == ["Day 49 · Year 5", "Day 25 · Year 3"]

  choose(tab, "Floodplain 1")
  wetland = save_of(tab, 1).wetland
  expect today(tab) == "Day 25" and not wetland.pasture.has_sweet_grass()
  expect wetland == Save.from_bytes(original)?.wetland
}

test "a running plain is copied as it is at that moment, and another as it was put away" {
  set_time_limit(30m)
  tab = open_with([paused_on(1), paused_on(2)])
  tab.press("3")
  open_atlas(tab)
  wait(2s)
  click_and_wait(tab, "Copy Floodplain 1")
  now = save_of(tab, 3).wetland.now
  expect now.day == 1 and 56 <= now.tick <= 248

  click_and_wait(tab, "Copy Floodplain 2")
  expect stored(tab, 4) == stored(tab, 2) and names(tab).size == 4
}

test "a name lasts, and one that's blank, too long or given up on changes nothing" {
  set_time_limit(30m)
  tab = open_with([paused_on(1), paused_on(1)])
  longest = "🦛" + "a".repeat(39)
  open_atlas(tab)
  rename(tab, "Floodplain 2", longest)
  rename(tab, "Floodplain 1", "   ")
  expect names(tab) == ["Floodplain 1", longest] and tab.is_focused("Rename Floodplain 1")

  rename(tab, "Floodplain 1", longest + "a")
  expect tab.count(css("input:invalid")) == 1

  tab.type("New name", "Papyrus 3")
  tab.press("escape")
  expect names(tab) == ["Floodplain 1", longest] and tab.count(css("form")) == 0

  reload(tab)
  open_atlas(tab)
  expect names(tab) == ["Floodplain 1", longest] and tab.is_visible("Go on")
}

test "a plain comes back under its first name after the storage is cleared" {
  set_time_limit(30m)
  tab = open_with([paused_on(2)])
  open_atlas(tab)
  rename(tab, "Floodplain 1", "Oxbow")
  expect names(tab) == ["Oxbow"]

  clear_storage(tab)
  wait(6s)
  reload(tab)
  open_atlas(tab)
  expect today(tab) == "Day 2" and names(tab) == ["Floodplain 1"]
}

test "a full atlas refuses a new floodplain and a copy, until a plain is deleted" {
  set_time_limit(30m)
  saves = List.filled_by(12, k => paused_on(1, seed: u32(k + 1)))
  tab = open_with(saves)
  full = "The atlas is full. It holds 12 plains, so delete one first."
  click_and_wait(tab, "New floodplain")
  expect tab.has_text(css(".toast"), "There's no room for a new floodplain. {full}")

  open_atlas(tab)
  click_and_wait(tab, "Copy Floodplain 2")
  expect tab.has_text(css(".toast"), "It can't be copied. {full}") and names(tab).size == 12

  for _ in 0..2 { tab.click(css(".toast:first-of-type button")) }
  for number in reverse 1..=12 {
    choose(tab, "Floodplain {number}")
    open_atlas(tab)
    expect tab.texts(css("[aria-current] b")) == ["Floodplain {number}"]
  }

  expect tab.is_disabled("Delete Floodplain 1")

  tab.click("Delete Floodplain 5")
  click_and_wait(tab, "Cancel")
  expect stored(tab, 5) == saves[4]

  tab.click("Delete Floodplain 5")
  click_and_wait(tab, "Delete")
  expect stored(tab, 5) is none and names(tab).size == 11

  tab.click("Back to the hippos")
  click_and_wait(tab, "New floodplain")
  open_atlas(tab)
  expect names(tab)[0] == "Floodplain 13" and names(tab).size == 12
  for number in 2..=12 {
    expect number == 5 or stored(tab, number) == saves[number - 1]
  }
}

test "with twelve damaged saves, a new plain plays unsaved until one of them is deleted" {
  set_time_limit(30m)
  tab = open_with(List.filled(12, [1, 2, 3]))
  expect today(tab) == "Day 1" and tab.has_text(css(".unsaved"), "The atlas is full.")

  open_atlas(tab)
  tab.click("Delete Floodplain 1")
  tab.click("Delete")
  wait(6s)
  expect names(tab)[0] == "Floodplain 13" and tab.count(css(".unsaved")) == 0
  expect tab.count(css(".plate:disabled")) == 11
}

test "a plain that another tab has open can be renamed, but not deleted" {
  set_time_limit(30m)
  first = open_with([paused_on(1), paused_on(2)])
  second = open_page()
  open_atlas(first)
  choose(first, "Floodplain 2")
  open_atlas(first)
  first.click("Delete Floodplain 1")
  click_and_wait(first, "Delete")
  expect first.has_text(css(".toast"), "It's open in another tab.") and stored(first, 1) is not none

  rename(first, "Floodplain 1", "Oxbow")
  second.press("s")
  open_atlas(second)
  expect names(second) == ["Floodplain 2", "Oxbow"] and names(first) == names(second)

  // Oxbow was opened earlier, but has been played since.
  first.close()
  second.close()
  expect today(open_page()) == "Day 1"
}

test "the atlas works by keys alone" {
  set_time_limit(30m)
  tab = open_with([paused_on(1), paused_on(2)])
  open_atlas(tab)

  // Tab goes by the first plain and its Rename, to its Copy, and then to the second plain.
  for key in ["tab", "tab", "tab", "enter"] { tab.press(key) }
  wait(200ms)
  expect names(tab).size == 3

  for key in ["tab", "enter"] { tab.press(key) }
  wait(200ms)
  expect today(tab) == "Day 2"

  open_atlas(tab)
  tab.press("escape")
  expect tab.count(css(".atlas")) == 0
}
