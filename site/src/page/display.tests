// A GPU that's lost, or was never there.
import test_tabs { css, open_tab, wait }
import ../looking { color_at, is_water, open_water, pass }
import ./visiting { open_page }

with test_tabs

test "the picture comes back after the GPU is lost" {
  set_time_limit(30m)
  tab = open_page(is_drawn: true)
  tab.lose_gpu(missing_for: 1s)
  pass(tab, 3s)
  expect is_water(color_at(tab, open_water()))
}

test "a browser that has lost its GPU for a while isn't told that it's the wrong browser" {
  set_time_limit(30m)
  tab = open_page(is_drawn: true)
  tab.set_gpu_drawing(false)
  tab.lose_gpu(missing_for: 6s)
  wait(3s)
  expect not tab.is_visible("This page needs a browser with WebGPU.")
}

test "however often and however long the GPU is away, the page says to wait, and keeps the plain" {
  set_time_limit(30m)
  tab = open_page(is_drawn: true)
  tab.set_gpu_drawing(false)
  tab.press("3")
  wait(3s)
  tab.press("p")
  wait(200ms)
  almanac = tab.texts(css(".almanac"))
  for seconds in [0, 1, 3, 7] {
    tab.lose_gpu(missing_for: 1s * seconds)
    for _ in 0..seconds {
      wait(900ms)
      expect tab.texts(css("[role=alert]"))
        == ["Waiting for the GPU. Your floodplain is still here."]
    }

    wait(3s)
    expect tab.count(css("[role=alert]")) == 0 and tab.texts(css(".almanac")) == almanac
  }
}

test "a browser with no GPU is told so" {
  tab = open_tab("/")
  wait(100ms)
  expect tab.is_visible("This page needs a browser with WebGPU.")
}
