// Which part of the plain the window shows. At a zoom of 1 the plain just fills the window, and
// below that it has a margin on two sides.
import shading { Camera2d, Vec2, exp, mix, vec2 }
import extra/gestures { Motion }
import ./scene/layers { plain_size }

const closest_zoom = 6
const following_zoom = 2.4

// `center` is in cells, and `window` is in the page's pixels. The camera glides to `wanted_zoom`,
// and after its subject while it `is_tracking`, until a gesture takes over. `aim` is where the
// arrow keys have got to, which can be nearer an edge than the middle of the picture can.
pub type Camera {
  pub readonly center: Vec2 = plain_size / 2,
  pub readonly zoom: F32 = 1,
  pub readonly aim: Vec2? = none,
  window: Vec2 = plain_size,
  has_opened: Bool = false,
  wanted_zoom: F32 = 1,
  is_tracking: Bool = false,
}

pub fn Camera.new() -> Camera { Camera {} }

// The plain fills the first window, and is whole in a later one if it was whole in the last.
pub fn Camera.resize(edit self, window: Vec2) {
  size = window.max(vec2(1, 1))
  stays_whole = @has_opened and size != @window and @shows_whole_plain()
  (@window, @has_opened) = (size, true)
  if stays_whole { (@zoom, @wanted_zoom) = (@widest_zoom(), @widest_zoom()) }
  @look_at(@center, @zoom)
}

// A glide never quite arrives, so this allows a little for that.
fn Camera.shows_whole_plain(self) -> Bool { max(@zoom, @wanted_zoom) < @widest_zoom() * 1.001 }

pub fn Camera.look_at(edit self, center: Vec2, zoom: F32) {
  @zoom = max(min(zoom, closest_zoom), @widest_zoom())
  reach = (@window * @cells_per_pixel()).min(plain_size) / 2
  @center = center.max(reach).min(plain_size - reach)
}

// The zoom at which the whole plain just fits.
fn Camera.widest_zoom(self) -> F32 {
  fit = plain_size / @window
  min(fit.x, fit.y) / max(fit.x, fit.y)
}

// Keeps whatever was under a gesture under it, until an edge of the plain gets in the way.
pub fn Camera.follow(edit self, motion: Motion) {
  pointer = vec2(F32(motion.x), F32(motion.y))
  held = @point_under(pointer - vec2(F32(motion.dx), F32(motion.dy)))
  @look_at(@center, @zoom * F32(motion.scale))
  @look_at(@center + held - @point_under(pointer), @zoom)
  (@wanted_zoom, @aim) = (@zoom, none)
  if motion.dx != 0.0 or motion.dy != 0.0 { @is_tracking = false }
}

// An arrow key moves the aim, and the picture keeps as near to that as it can.
pub fn Camera.steer(edit self, motion: Motion) {
  step = vec2(F32(motion.dx), F32(motion.dy)) * @cells_per_pixel()
  aim = if step == Vec2.zero() { @aim } else { (@target() - step).max(Vec2.zero()).min(plain_size) }
  @follow(motion)
  @aim = aim
  @look_at(@target(), @zoom)
}

// Where the keys would sow or silt.
pub fn Camera.target(self) -> Vec2 { @aim else @center }

pub fn Camera.drop_aim(edit self) { @aim = none }

pub fn Camera.close_in(edit self) {
  (@wanted_zoom, @is_tracking, @aim) = (max(@zoom, following_zoom), true, none)
}

pub fn Camera.back_off(edit self) { @wanted_zoom = min(@wanted_zoom, 1) }

pub fn Camera.glide(edit self, subject: Vec2?, seconds: F32) {
  ease = 1 - exp(seconds * -2.5)
  goal = if @is_tracking { subject else @center } else { @target() }
  @look_at(@center.mix(goal, ease), mix(@zoom, @wanted_zoom, ease))
}

pub fn Camera.point_under(self, pointer: Vec2) -> Vec2 {
  @center + (pointer - @window / 2) * @cells_per_pixel()
}

pub fn Camera.rectangle(self) -> Camera2d {
  Camera2d { top_left: @point_under(Vec2.zero()), size: @window * @cells_per_pixel() }
}

fn Camera.cells_per_pixel(self) -> F32 {
  min(plain_size.x / @window.x, plain_size.y / @window.y) / @zoom
}
