// How the page's tests read its panels, and work the map's slider.
import test_tabs { BrowserTab, css }

// Such as "Night 14".
pub fn today(tab: BrowserTab) -> Text { tab.texts(css(".today"))[0].cut_text(" · ").0 }

pub fn notices(tab: BrowserTab) -> List<Text> { tab.texts(css(".toast")) }

// The day counts from 1, as it's shown, and the slider's own value from 0.
pub fn slide_to_day(tab: BrowserTab, day: Int) { tab.type("Look back", "{day - 1}") }
