// Which part of the plain the window shows. The plain always fills the window.
import shading { Camera2d, Vec2, vec2 }
import extra/gestures { Motion }
import ./scene/layers { plain_size }

const closest_zoom = 6

// `center` is in cells, and `window` is in the page's pixels.
pub type Camera {
  pub readonly center: Vec2 = plain_size / 2,
  pub readonly zoom: F32 = 1,
  window: Vec2 = plain_size,
}

pub fn Camera.new() -> Camera { Camera {} }

pub fn Camera.resize(edit self, window: Vec2) {
  @window = window.max(vec2(1, 1))
  @look_at(@center, @zoom)
}

pub fn Camera.look_at(edit self, center: Vec2, zoom: F32) {
  @zoom = zoom.clamp(1, closest_zoom)
  margin = @window * @cells_per_pixel() / 2
  @center = center.max(margin).min(plain_size - margin)
}

// Keeps whatever was under a gesture under it, until an edge of the plain gets in the way.
pub fn Camera.follow(edit self, motion: Motion) {
  pointer = vec2(F32(motion.x), F32(motion.y))
  held = @point_under(pointer - vec2(F32(motion.dx), F32(motion.dy)))
  @look_at(@center, @zoom * F32(motion.scale))
  @look_at(@center + held - @point_under(pointer), @zoom)
}

pub fn Camera.point_under(self, pointer: Vec2) -> Vec2 {
  @center + (pointer - @window / 2) * @cells_per_pixel()
}

pub fn Camera.rectangle(self) -> Camera2d {
  Camera2d { top_left: @point_under(Vec2.zero()), size: @window * @cells_per_pixel() }
}

fn Camera.cells_per_pixel(self) -> F32 {
  min(plain_size.x / @window.x, plain_size.y / @window.y) / @zoom
}
