import shading { vec2 }
import test_tabs { BrowserTab, TestColor, css, wait }
import ../forgery { damaged_three_ways }
import ../looking { color_at, pass, tap }
import ../playing { paused_on }
import ../rules/running { midnight }
import ./panels { notices, slide_to_day, today }
import ./stocking { clear_storage, save_of, stored }
import ./visiting { open_page, open_with, pause, reload }

with test_tabs

fn colors_of_herd(tab: BrowserTab) -> List<TestColor> {
  save_of(tab, 1).figures.map(figure => color_at(tab, figure.at()))
}

test "a plain that's paused in night 14 is just the same after a reload, and tells no old news" {
  set_time_limit(30m)
  tab = open_with([paused_on(14)])
  tap(tab, vec2(110, 25))
  tab.press("2")
  wait(6s)
  tab.press("p")
  pass(tab, 2s)
  (almanac, herd, was) = (tab.texts(css(".almanac")), colors_of_herd(tab), save_of(tab, 1))
  expect was.wetland.pasture.has_sweet_grass() and was.wetland.hippos.size > 26
  expect was.wetland.hippos.count(hippo => hippo.activity == :foraging) > 20

  reload(tab)
  expect tab.browser_messages().is_empty()
  expect today(tab) == "Night 14" and tab.is_visible("Go on")
  expect tab.texts(css(".almanac")) == almanac and colors_of_herd(tab) == herd

  tab.set_gpu_drawing(false)
  tab.press("m")
  slide_to_day(tab, 1)
  wait(200ms)
  expect tab.texts(css(".timeline span")) == ["Day 1"]

  // A second at 4× is 240 ticks.
  tab.click("Go on")
  wait(1s)
  pause(tab)
  var twin = copy was.wetland
  for _ in 0..240 { twin.tick() }
  expect notices(tab).is_empty() and save_of(tab, 1).wetland == twin
}

test "a tab that's lost at 16× opens again at 16×, at most 4 days earlier" {
  set_time_limit(30m)
  tab = open_page()
  tab.press("3")
  for second in 1..=60 {
    wait(1s)

    // A second at 16× is 960 ticks.
    now = save_of(tab, 1).wetland.now
    expect now.day * 2400 + now.tick > 440 + second * 960 - 4 * 2400
  }

  // A full storage stops the tab from saving as it goes.
  wait(4s)
  expect today(tab) == "Night 26"
  tab.set_storage_full(true)
  tab.close()
  next = open_page()
  expect today(next) == "Day 25" and next.attribute("16×", "aria-pressed") == "true"
  expect next.is_visible("Pause")
}

test "a plain is saved as its tab is hidden, and no time passes while it's away" {
  set_time_limit(30m)
  tab = open_page()
  tab.press("3")
  wait(1s)
  expect save_of(tab, 1).wetland.now.tick < 500

  tab.hide()
  wait(100ms)
  hidden = save_of(tab, 1).wetland.now
  expect hidden.tick > 1400

  tab.close()
  wait(1h)
  next = open_page()
  pause(next)
  now = save_of(next, 1).wetland.now
  expect now.day == 0 and hidden.tick <= now.tick <= hidden.tick + 2 * 96
}

test "what's sown on a paused plain is saved too" {
  set_time_limit(30m)
  tab = open_with([paused_on(1)])
  tap(tab, vec2(110, 25))
  wait(6s)
  expect save_of(tab, 1).wetland.pasture.has_sweet_grass()
}

test "the browser doesn't ask before a reload, since a plain that's sown or has channels is saved" {
  set_time_limit(30m)
  tab = open_page(is_drawn: true)
  tab.set_gpu_drawing(false)
  tap(tab, vec2(110, 25))
  tab.press("3")
  wait(3s)
  tab.reload()
  expect tab.browser_messages().is_empty()
}

test "with the storage full, the page says so and plays on, and a reload gives the last good save" {
  set_time_limit(30m)
  tab = open_with([paused_on(2)])
  good = stored(tab, 1)
  expect tab.count(css(".unsaved")) == 0

  tab.set_storage_full(true)
  tab.press("3")
  wait(6s)
  expect tab.has_text(css(".unsaved"), "can't be saved") and today(tab) == "Night 4"
  expect stored(tab, 1) == good

  reload(tab)
  expect tab.browser_messages() == ["Leave site?"] and today(tab) == "Day 2"
}

test "a page that can't save keeps trying, and asks before it moves to another plain" {
  set_time_limit(30m)
  tab = open_with([paused_on(2)])
  tab.set_storage_full(true)
  tap(tab, vec2(110, 25))
  tab.click("New floodplain")
  wait(100ms)
  expect tab.is_visible("Leave this floodplain unsaved?")

  tab.click("Cancel")
  tab.set_storage_full(false)
  wait(6s)
  expect today(tab) == "Day 2" and tab.count(css(".unsaved")) == 0
  expect save_of(tab, 1).wetland.pasture.has_sweet_grass()

  // The new plain joins the atlas as soon as it can.
  good = stored(tab, 1)
  tab.set_storage_full(true)
  tap(tab, vec2(110, 75))
  tab.click("New floodplain")
  wait(100ms)
  tab.click("Leave")
  wait(6s)
  expect today(tab) == "Day 1" and tab.count(css(".unsaved")) == 1

  tab.set_storage_full(false)
  wait(6s)
  expect stored(tab, 1) == good and not save_of(tab, 2).wetland.pasture.has_sweet_grass()

  reload(tab)
  expect tab.browser_messages().is_empty() and today(tab) == "Day 1"
}

test "if the last plain is damaged, the page says so, opens a sound one, and leaves the rest alone" {
  set_time_limit(30m)
  damaged = damaged_three_ways(paused_on(2))
  tab = open_with(damaged + [paused_on(3)])
  expect tab.has_text(css(".toast"), "The last plain that was open, Floodplain 1, is damaged.")
  expect today(tab) == "Day 3"

  tab.set_frame_rate(1)
  tab.press("3")
  wait(1m)
  expect save_of(tab, 4).wetland.now.day == 4
  for i, saved in damaged { expect stored(tab, i + 1) == saved }
}

test "with no sound plain, the page begins a new one" {
  set_time_limit(30m)
  tab = open_with([[]])
  expect tab.has_text(css(".toast"), "is damaged.") and today(tab) == "Day 1"
  expect stored(tab, 1) == [] and save_of(tab, 2).seed != 1
}

test "a save that's damaged while its plain is open isn't overwritten either" {
  set_time_limit(30m)
  tab = open_page()
  tab.store_file("plains/1", [1, 2, 3])
  wait(6s)
  expect tab.has_text(css(".unsaved"), "Its save is damaged.") and stored(tab, 1) == [1, 2, 3]
}

test "the open plain is saved afresh if the browser clears its storage" {
  set_time_limit(30m)
  tab = open_with([paused_on(2)])
  clear_storage(tab)
  tab.press("1")
  wait(200ms)
  expect save_of(tab, 1).wetland.now.day == 1 and tab.count(css(".unsaved")) == 0
}

test "a paused plain is saved afresh too, and outlasts a reload" {
  set_time_limit(30m)
  tab = open_with([paused_on(25, midnight)])
  almanac = tab.texts(css(".almanac"))
  clear_storage(tab)
  wait(15s)
  reload(tab)
  expect today(tab) == "Night 25" and tab.texts(css(".almanac")) == almanac
}

test "New floodplain keeps a paused plain whose storage has only just been cleared" {
  set_time_limit(30m)
  tab = open_with([paused_on(25, midnight)])
  clear_storage(tab)
  tab.click("New floodplain")
  wait(300ms)
  tab.press("a")
  wait(300ms)
  expect tab.texts(css(".plate b")) == ["Floodplain 2", "Floodplain 1"]

  tab.click(css(".plate", showing: "Floodplain 1"))
  wait(300ms)
  expect today(tab) == "Night 25"
}

test "a catalog that's damaged loses no plain" {
  set_time_limit(30m)
  tab = open_with([paused_on(2)])
  tab.store_file("catalog", [1, 2, 3])
  reload(tab)
  expect today(tab) == "Day 2"

  tab.click("New floodplain")
  wait(100ms)
  expect save_of(tab, 1).wetland.now.day == 1 and save_of(tab, 2).wetland.now.day == 0
}

test "of two tabs on one plain, the later has it, and the earlier stops and saves nothing" {
  set_time_limit(30m)
  first = open_with([paused_on(5)])
  expect first.count(css(".ousted")) == 0

  second = open_page()
  first.press("3")
  second.press("3")
  wait(10s)
  pause(second)
  expect today(second) == "Day 9" and today(first) == "Day 5"
  expect first.has_text(css(".ousted"), "has been opened in another tab")

  latest = stored(second, 1)
  tap(first, vec2(110, 75))
  first.hide()
  wait(6s)
  expect first.browser_messages().is_empty()

  first.close()
  expect stored(second, 1) == latest

  reload(second)
  expect today(second) == "Day 9"
}

test "two tabs that are both running can take a plain from each other, and lose no saved work" {
  set_time_limit(30m)
  var other = open_page(), holder = open_page()
  for _ in 0..3 {
    // Each of these keys asks its tab to save.
    holder.press("3")
    other.press("2")
    wait(1s)
    holder.press("p")
    other.press("p")
    wait(200ms)
    (almanac, latest) = (holder.texts(css(".almanac")), stored(holder, 1))
    expect other.texts(css(".almanac")) != almanac

    other.click("Take it back from its latest save")
    wait(300ms)
    expect other.texts(css(".almanac")) == almanac and stored(other, 1) == latest
    expect other.count(css(".ousted")) == 0 and holder.count(css(".ousted")) == 1

    (holder, other) = (other, holder)
  }
}

test "the later tab has the plain even when the storage is full" {
  set_time_limit(30m)
  first = open_page()
  first.set_storage_full(true)
  second = open_page()
  expect first.count(css(".ousted")) == 1 and second.count(css(".ousted")) == 0
}

test "two tabs can have a plain each, and a reload keeps to its own" {
  set_time_limit(30m)
  first = open_with([paused_on(2)])
  second = open_page()
  second.click("New floodplain")
  wait(200ms)
  reload(first)
  expect today(first) == "Day 2" and today(second) == "Day 1"
  expect first.count(css(".ousted")) == 0 and second.count(css(".ousted")) == 0
}

// All that can be done with a paused plain that doesn't change it.
type Errand = watch | open_atlas | start_new | move_to_another | start_new_in_other_tab

fn run(errand: Errand, tab: BrowserTab, other: BrowserTab) {
  match errand {
    :watch => {}
    :open_atlas => tab.press("a")
    :start_new => tab.click("New floodplain")
    :move_to_another => tab.click(css(".plate", showing: "Floodplain 1"))
    :start_new_in_other_tab => other.click("New floodplain")
  }
}

test "whatever follows a clearing, each tab's plain is back within 15 seconds, or the page says so" {
  set_time_limit(30m)
  (errand, is_full) = (each(Errand.all), each(false, true))
  other = open_with([paused_on(2)])
  tab = open_page()
  tab.click("New floodplain")
  wait(300ms)
  reload(other)
  if errand == :move_to_another { tab.press("a") }
  wait(300ms)
  plains = [1, 2].map(number => save_of(tab, number).wetland)

  // There's only another plain to move to if its own tab has saved it again.
  if errand == :move_to_another { tab.store_file("plains/2", none) } else { clear_storage(tab) }
  tab.set_storage_full(is_full)
  run(errand, tab, other)
  for each_tab in [tab, other] { each_tab.set_frame_rate(1) }
  wait(15s)
  is_leaving = errand is :start_new | :move_to_another
  expect tab.is_visible("Leave this floodplain unsaved?") == (is_full and is_leaving)
  expect tab.is_visible(css(".unsaved")) == is_full
  expect other.is_visible(css(".unsaved")) == (is_full and errand != :move_to_another)
  expect other.is_visible(css(".ousted")) == (errand == :move_to_another and not is_full)
  expect not tab.is_visible(css(".ousted"))

  if is_full { return }
  expect [1, 2].map(number => save_of(tab, number).wetland) == plains
  if errand == :open_atlas { expect tab.count(css(".plate")) == 2 }
}
