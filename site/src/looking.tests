// How the page's tests look at its picture, and point at it.
import shading { Vec2 }
import test_tabs { BrowserTab, TestColor, css, wait }
import ./rules/grid
import ./rules/wetland { Wetland }
import ./scene/bends { cell_at, middle_of }
import ./scene/plants

// The usual window shows the whole plain, at this many pixels to a cell.
const scale = 5.0

// Drawing in software is slow, so only the last two frames are drawn.
pub fn pass(tab: BrowserTab, time: Duration) {
  tab.set_gpu_drawing(false)
  wait(time - 200ms)
  tab.set_gpu_drawing(true)
  wait(200ms)
}

pub fn is_in_view(place: Vec2) -> Bool { 0 <= place.x < 160 and 0 <= place.y < 100 }

pub fn color_at(tab: BrowserTab, place: Vec2) -> TestColor {
  tab.color_at(css("canvas"), F64(place.x) * scale, F64(place.y) * scale)
}

pub fn point_at(tab: BrowserTab, place: Vec2) {
  tab.point_at(css("canvas"), F64(place.x) * scale, F64(place.y) * scale)
}

pub fn tap(tab: BrowserTab, place: Vec2) {
  point_at(tab, place)
  tab.pointer_down()
  tab.pointer_up()
}

// This takes the window's pixels, where `tap` takes the plain's cells.
pub fn click_at(tab: BrowserTab, x: F64, y: F64) {
  tab.point_at(css("canvas"), x, y)
  tab.pointer_down()
  tab.pointer_up()
}

pub fn is_golden(color: TestColor) -> Bool { color.r > 170 and Int(color.r) > Int(color.b) + 110 }

pub fn is_water(color: TestColor) -> Bool { Int(color.b) > Int(color.r) + 50 and color.b > color.g }

pub fn is_grass(color: TestColor) -> Bool { color.g > color.r and Int(color.g) > Int(color.b) + 30 }

pub fn is_earth(color: TestColor) -> Bool { color.r > color.g > color.b }

pub fn is_hide(color: TestColor) -> Bool { color.r > color.g and color.b > color.g }

pub fn is_margin(color: TestColor) -> Bool {
  [color.r, color.g, color.b].all(level => 35 <= level <= 41)
}

// The plain covers these pixels of the window, right to their corners, and the rest is margin.
pub fn expect_plain_in(tab: BrowserTab, left: Int, top: Int, width: Int, height: Int) {
  window = tab.bounding_box(css("canvas"))
  for x in [0, left - 1, left, left + width - 1, left + width] {
    for y in [0, top - 1, top, top + height - 1, top + height] {
      if not (0.0 <= F64(x) < window.width and 0.0 <= F64(y) < window.height) { continue }
      is_inside = left <= x < left + width and top <= y < top + height
      expect is_margin(tab.color_at(css("canvas"), F64(x), F64(y))) != is_inside
    }
  }
}

pub fn brightness(color: TestColor) -> Int { Int(color.r) + color.g + color.b }

// The deep water that's farthest from any hippo as the page opens.
pub fn open_water() -> Vec2 {
  twin = Wetland(1)
  deep = grid.all_cells().filter(cell => twin.terrain.depth(cell) > 1000)
  clearest = deep.max_by(
    cell => twin.hippos.map(hippo => grid.distance_squared(cell, hippo.cell())).min() else 0
  )
  middle_of(clearest else panic("no water"))
}

// How many of these cells have a plant of a certain color.
pub fn count_plants(tab: BrowserTab, cells: [grid.Cell], matches: fn(TestColor) -> Bool) -> Int {
  cells.count(cell => matches(color_at(tab, plants.site_in(cell))))
}

pub fn count_flowers(tab: BrowserTab, at: Vec2) -> Int {
  count_plants(tab, grid.around(cell_at(at), 1), is_golden)
}
