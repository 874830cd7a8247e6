// The panels leave the followed hippo in sight.
import shading { vec2 }
import test_tabs { BoundingBox, BrowserTab, css, wait }
import ../camera { Camera }
import ../looking { is_hide, pass }
import ../playing { paused, world_on }
import ../rules/running { midnight }
import ../save { Save }
import ../scene/bends { middle_of }
import ./panels { slide_to_day }
import ./stocking { clear_storage }
import ./visiting { open_with }

with test_tabs

fn follow_huberta(save: Save, width: Int, height: Int) -> BrowserTab {
  tab = open_with([save.to_bytes()], width, height, has_touch_screen: true)
  tab.tap("Follow a hippo")
  wait(200ms)
  tab
}

// The square round a circle on the plain, in the window's pixels, once the camera has settled on
// her.
fn box_round(at: shading.Vec2, radius: F32, save: Save, width: Int, height: Int) -> BoundingBox {
  var camera = Camera()
  camera.resize(vec2(F32(width), F32(height)))
  camera.close_in()
  camera.glide(save.figures[0].at(), 60)
  shown = camera.rectangle()
  scale = F32(width) / shown.size.x
  (corner, side) = ((at - vec2(radius, radius) - shown.top_left) * scale, F64(2 * radius * scale))
  BoundingBox { x: F64(corner.x), y: F64(corner.y), width: side, height: side }
}

fn expect_in_sight(tab: BrowserTab, save: Save, width: Int, height: Int) {
  (figure, panels) = (save.figures[0], tab.bounding_boxes(css(".panel")))
  ring = box_round(figure.at(), 2.9, save, width, height)
  dots = save.wetland.hippos[0].trail.marks
    .filter(mark => 3 < (middle_of(mark.cell) - figure.at()).length() < 10)
    .map(mark => box_round(middle_of(mark.cell), 0.2, save, width, height))
  expect panels.filter(panel => panel.overlaps(ring)) == []
  expect dots.count(dot => not panels.any(panel => panel.overlaps(dot))) >= 3
  for i, panel in panels {
    expect panel.x >= 0 and panel.x + panel.width <= F64(width)
    expect panel.y >= 0 and panel.y + panel.height <= F64(height)
    expect panels[..i].filter(other => other.overlaps(panel)) == []
  }

  expect tab.texts(css(".gauge span")) == ["Night left", "Way home"]
  expect tab.bounding_boxes(css(".gauge > div")).all(bar => bar.width >= 80)
  expect not tab.overflows_horizontally(css(".portrait"))
}

test "on a small phone, no panel covers the followed hippo, with the almanac folded or not" {
  set_time_limit(30m)
  (width, height) = each((667, 375), (640, 360), (375, 553))
  save = world_on(25, midnight).save(paused)
  tab = follow_huberta(save, width, height)
  pass(tab, 3s)
  her = box_round(save.figures[0].at(), 0, save, width, height)
  expect is_hide(tab.color_at(css("canvas"), her.x, her.y))
  for _ in 0..2 {
    expect_in_sight(tab, save, width, height)
    tab.press("l")
  }
}

// These are the smallest windows, and those on each side of every size at which the layout changes.
const windows: List<(Int, Int)> = [
  (375, 553), (375, 705), (608, 553), (609, 553), (640, 360), (704, 705), (705, 360), (705, 705),
]

test "in each layout, whichever panels are up, she and the middle of the window are clear of them" {
  set_time_limit(30m)
  save = world_on(25, midnight).save(paused)
  tab = follow_huberta(save, 800, 500)
  if each(false, true) {
    tab.press("m")
    slide_to_day(tab, 4)
  }

  if each(false, true) {
    tab.set_storage_full(true)
    clear_storage(tab)
    wait(6s)
    expect tab.is_visible(css(".unsaved"))
  }

  for (width, height) in windows {
    tab.resize(width, height)

    // She's off the middle of a wide window, as she's near an edge. Another hippo wouldn't be.
    side = box_round(save.figures[0].at(), 2.9, save, width, height).width
    middle = BoundingBox {
      x: (F64(width) - side) / 2,
      y: (F64(height) - side) / 2,
      width: side,
      height: side,
    }

    for _ in 0..2 {
      expect_in_sight(tab, save, width, height)
      expect tab.bounding_boxes(css(".panel")).filter(panel => panel.overlaps(middle)) == []
      tab.press("l")
    }
  }
}
