// How the page's tests put plains in a browser's storage, and read them back.
import test_tabs { BrowserTab }
import ../save { Save }

// These become Floodplain 1, 2 and so on.
pub fn stock(tab: BrowserTab, saves: [List<u8>]) {
  for i, saved in saves { tab.store_file("plains/{i + 1}", saved) }
}

pub fn clear_storage(tab: BrowserTab) {
  for number in 1..=12 { tab.store_file("plains/{number}", none) }
  tab.store_file("catalog", none)
}

pub fn stored(tab: BrowserTab, number: Int) -> List<u8>? {
  tab.stored_file("plains/{number}")?.body
}

pub fn save_of(tab: BrowserTab, number: Int) -> Save {
  Save.from_bytes(stored(tab, number) else []) else panic("Floodplain {number} has no sound save")
}
