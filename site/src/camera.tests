test "zooming keeps the same ground under the pointer" {
  var camera = Camera()
  camera.resize(vec2(800, 500))
  camera.follow(Motion { x: 200.0, y: 100.0, scale: 2.0 })
  expect camera.point_under(vec2(200, 100)) == vec2(40, 20)
  expect camera.rectangle() == Camera2d { top_left: vec2(20, 10), size: vec2(80, 50) }
}

test "no window or gesture shows anything past the plain" (
  width: u16,
  height: u16,
  moves: List<(i16, i16, u8)>,
) {
  var camera = Camera()
  camera.resize(vec2(F32(width), F32(height)))
  for (dx, dy, scale) in moves {
    camera.follow(Motion { x: 50.0, y: 90.0, dx: F64(dx), dy: F64(dy), scale: F64(scale) / 50.0 })
    Camera2d { top_left, size } = camera.rectangle()
    beyond = (top_left * -1).max(top_left + size - plain_size)
    expect beyond.x < 0.001 and beyond.y < 0.001
  }
}
