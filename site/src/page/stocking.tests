// How the page's tests put plains in a browser's storage, and read them back.
import test_tabs { BrowserTab, css, open_blank_tab, wait }
import ../save { Save }

// A tab with nothing drawn, since drawing in software is slow.
pub fn open_undrawn(width: Int = 800, height: Int = 500) -> BrowserTab {
  tab = open_blank_tab()
  visit_undrawn(tab, width, height)
  tab
}

pub fn visit_undrawn(tab: BrowserTab, width: Int, height: Int) {
  tab.add_gpu()
  tab.resize(width, height)
  tab.set_frame_rate(10)
  tab.set_gpu_drawing(false)
  tab.visit("/")
  wait(200ms)
}

// These are Floodplain 1, 2 and so on, and the first was the last one open.
pub fn open_with(saves: [List<u8>], width: Int = 800, height: Int = 500) -> BrowserTab {
  tab = open_undrawn(width, height)
  pause(tab)
  for i, saved in saves { tab.store_file("plains/{i + 1}", saved) }
  reload(tab)
  tab
}

// Pausing saves the plain, which takes a moment.
pub fn pause(tab: BrowserTab) {
  tab.press("p")
  wait(100ms)
}

pub fn reload(tab: BrowserTab) {
  tab.reload()
  wait(200ms)
}

pub fn clear_storage(tab: BrowserTab) {
  for number in 1..=12 { tab.store_file("plains/{number}", none) }
  tab.store_file("catalog", none)
}

pub fn stored(tab: BrowserTab, number: Int) -> List<u8>? {
  tab.stored_file("plains/{number}")?.body
}

pub fn save_of(tab: BrowserTab, number: Int) -> Save {
  Save.from_bytes(stored(tab, number) else []) else panic("Floodplain {number} has no sound save")
}

// Such as "Night 14".
pub fn today(tab: BrowserTab) -> Text { tab.texts(css(".today"))[0].cut_text(" · ").0 }

pub fn notices(tab: BrowserTab) -> List<Text> { tab.texts(css(".toast")) }
