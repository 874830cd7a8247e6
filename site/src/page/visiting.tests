// How the page's tests open it.
import test_tabs { BrowserTab, open_blank_tab, wait }
import ./stocking { stock }

// Drawing in software is slow, so it's off unless a test asks for it.
pub fn open_page(
  width: Int = 800,
  height: Int = 500,
  is_drawn: Bool = false,
  has_touch_screen: Bool = false,
) -> BrowserTab {
  tab = open_blank_tab()
  if has_touch_screen { tab.add_touch_screen() }
  tab.add_gpu()
  tab.resize(width, height)
  tab.set_frame_rate(10)
  tab.set_gpu_drawing(is_drawn)
  tab.visit("/")
  wait(200ms)
  tab
}

// These are Floodplain 1, 2 and so on, and the first was the last one open.
pub fn open_with(
  saves: [List<u8>],
  width: Int = 800,
  height: Int = 500,
  has_touch_screen: Bool = false,
) -> BrowserTab {
  tab = open_page(width, height, has_touch_screen: has_touch_screen)
  pause(tab)
  stock(tab, saves)
  reload(tab)
  tab
}

// Pausing saves the plain, which takes a moment.
pub fn pause(tab: BrowserTab) {
  tab.press("p")
  wait(100ms)
}

pub fn reload(tab: BrowserTab) {
  tab.reload()
  wait(200ms)
}
