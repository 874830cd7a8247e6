// The canvas, and what a mouse or a finger does on it.
import browser
import shading { Vec2, vec2 }
import extra/gestures
import ./session

fn point(x: F64, y: F64) -> Vec2 { vec2(F32(x), F32(y)) }

pub view Plain() {
  var pointers = gestures.Pointers()
  var is_panning = false

  // One finger or the main button has the brush. Two fingers, another button or Shift moves the
  // picture.
  fn press(event: PointerEvent) {
    @pointers.press(event)
    @is_panning = event.button != 0 or event.shift or @pointers.count() > 1
  }

  fn drag(event: PointerEvent) {
    motion = @pointers.move(event) else return
    if @is_panning { return session.order(:look(motion)) }
    from = point(motion.x - motion.dx, motion.y - motion.dy)
    session.order(:stroke(session.brush, from, point(motion.x, motion.y)))
  }

  fn lift(event: PointerEvent) {
    if @pointers.lift(event) and not @is_panning {
      session.order(:tap(session.brush, point(event.x, event.y)))
    }
  }

  <canvas
    role="img"
    aria-label="A green floodplain from above, where hippos wear blue channels between their pools and their pasture."
    on.mount={session.draw_on(element)}
    on.pointerdown={press(event)}
    on.pointermove={drag(event)}
    on.pointerup={lift(event)}
    on.pointercancel={@pointers.cancel(event)}
    on.contextmenu={event.prevent_default()}
    on.wheel.prevent={session.order(:look(gestures.wheel(event, always_zooms: true)))}
  ></canvas>
}
