test "zooming keeps the same ground under the pointer" {
  var camera = Camera()
  camera.resize(vec2(800, 500))
  camera.follow(Motion { x: 200.0, y: 100.0, scale: 2.0 })
  expect camera.point_under(vec2(200, 100)) == vec2(40, 20)
  expect camera.rectangle() == Camera2d { top_left: vec2(20, 10), size: vec2(80, 50) }
}

const zero_key = Motion { x: 0.0, y: 0.0, scale: 0.0 }

// The plain's top left corner in the window, and its size there, to the nearest pixel.
fn Camera.plain_in_window(self) -> (Vec2, Vec2) {
  Camera2d { top_left, size } = @rectangle()
  scale = @window / size
  ((top_left * scale * -1).map(F32.round), (plain_size * scale).map(F32.round))
}

fn opened_at(width: F32, height: F32) -> Camera {
  var camera = Camera()
  camera.resize(vec2(width, height))
  camera
}

test "0 fits the plain to a tall window, a wide one and one of its own shape" {
  (window, corner, size) = each(
    (vec2(390, 800), vec2(0, 278), vec2(390, 244)),
    (vec2(1600, 700), vec2(240, 0), vec2(1120, 700)),
    (vec2(1280, 800), vec2(0, 0), vec2(1280, 800)),
  )

  var camera = opened_at(window.x, window.y)
  camera.steer(zero_key)
  expect camera.plain_in_window() == (corner, size)
}

// How far the picture goes past the plain at its top left, and at its bottom right, in pixels.
fn Camera.margins(self) -> (Vec2, Vec2) {
  Camera2d { top_left, size } = @rectangle()
  (top_left * -1 * @window / size, (top_left + size - plain_size) * @window / size)
}

fn Camera.expect_whole_plain(self) {
  ((near, far), size) = (@margins(), @rectangle().size)
  expect (near - far).length() < 0.1 and min(near.x, near.y).abs() < 0.1
  expect (size.x / @window.x / (size.y / @window.y) - 1).abs() < 0.0001
}

type Moves = List<(i16, i16, u8)>

fn Camera.make_move(edit self, dx: i16, dy: i16, scale: u8) {
  @follow(Motion { x: 50.0, y: 90.0, dx: F64(dx), dy: F64(dy), scale: F64(scale) / 50.0 })
}

test "any window opens filled, and only has margins on two opposite sides, of equal width" (
  width: u16,
  height: u16,
  moves: Moves,
) {
  var camera = opened_at(F32(width), F32(height))
  expect camera.plain_in_window().1.min(camera.window) == camera.window
  for (dx, dy, scale) in moves {
    camera.make_move(dx, dy, scale)
    (near, far) = camera.margins()
    beyond = near.max(far)
    expect beyond.x < 0.1 or (near.x - far.x).abs() < 0.1
    expect beyond.y < 0.1 or (near.y - far.y).abs() < 0.1
    expect beyond.x < 0.1 or beyond.y < 0.1
  }
}

test "from anywhere, in any window, zooming out ends with the whole plain just fitting" (
  width: u16,
  height: u16,
  moves: Moves,
  is_by_key: Bool,
) {
  var camera = opened_at(F32(width), F32(height))
  for (dx, dy, scale) in moves { camera.make_move(dx, dy, scale) }
  if is_by_key {
    camera.steer(zero_key)
  } else {
    for _ in 0..150 { camera.follow(Motion { x: 7.0, y: 300.0, scale: 0.9 }) }
  }

  camera.expect_whole_plain()
  camera.glide(vec2(3, 3), 1)
  camera.expect_whole_plain()
}

test "a window that shows the whole plain still does, however it's resized" (
  sizes: List<(u16, u16)>,
) {
  // One of the plain's own shape shows it all from the start.
  var camera = opened_at(each(390, 1280), 800)
  if camera.window.x == 390 { camera.steer(zero_key) }
  for (width, height) in sizes {
    camera.resize(vec2(F32(width), F32(height)))
    camera.expect_whole_plain()
    camera.glide(none, 0.5)
    camera.expect_whole_plain()
  }
}

test "a window that shows part of the plain keeps its zoom when it's turned" {
  var camera = opened_at(390, 800)
  camera.resize(vec2(800, 390))
  expect camera.plain_in_window() == (vec2(0, -55), vec2(800, 500))
}

test "the slowest pinch zooms in from the whole plain, though each frame gives the window's size" {
  var camera = opened_at(800, 500)
  for _ in 0..1000 {
    camera.resize(vec2(800, 500))
    camera.follow(Motion { x: 400.0, y: 250.0, scale: 1.0005 })
  }

  expect camera.zoom > 1.6
}

test "letting go of a hippo backs off till the plain fills the window, but never zooms in" {
  var camera = opened_at(390, 800)
  camera.close_in()
  camera.glide(vec2(3, 3), 10)
  is_zoomed_out = each(false, true)
  if is_zoomed_out { camera.steer(zero_key) }
  camera.back_off()
  camera.glide(none, 10)
  expect camera.plain_in_window().1 == if is_zoomed_out { vec2(390, 244) } else { vec2(1280, 800) }
}
