// What's left of the window round the plain. It's bare and dark, like the mount of a photograph.
import graphics { Frame, RenderPass }
import shading { Camera2d, Vec2, srgb, vec2 }
import ./layers { plain_size }

const charcoal = srgb(0x252527)

// Draws a frame's last pass, which is cut off at the edge of the plain.
pub fn render_within(take frame: Frame, camera: Camera2d, draw: fn(edit RenderPass)) {
  pixels_per_cell = vec2(F32(frame.width), F32(frame.height)) / camera.size
  near = (Vec2.zero() - camera.top_left) * pixels_per_cell
  far = (plain_size - camera.top_left) * pixels_per_cell
  (left, width) = span(near.x, far.x, frame.width)
  (top, height) = span(near.y, far.y, frame.height)
  frame.render_to_screen(charcoal, (edit pass) => {
    pass.camera = camera
    pass.set_scissor(left, top, width, height)
    draw(edit pass)
  })
}

// The first pixel between two edges, and how many there are, in a row of `pixels`.
fn span(from: F32, to: F32, pixels: Size) -> (Size, Size) {
  claim result.0 + result.1 <= pixels

  first = from.round().to_int_clamped(0, pixels)
  (first, to.round().to_int_clamped(first, pixels) - first)
}
