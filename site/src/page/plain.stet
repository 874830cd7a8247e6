// The canvas, and what a mouse or a finger does on it.
import browser
import extra/gestures
import ./session

pub view Plain() {
  var pointers = gestures.Pointers()

  fn drag(event: PointerEvent) {
    if @pointers.move(event) is some(motion) { session.order(:look(motion)) }
  }

  <canvas
    role="img"
    aria-label="A green floodplain from above, where hippos wear blue channels between their pools and their pasture."
    on.mount={session.draw_on(element)}
    on.pointerdown={@pointers.press(event)}
    on.pointermove={drag(event)}
    on.pointerup={@pointers.lift(event)}
    on.pointercancel={@pointers.cancel(event)}
    on.wheel.prevent={session.order(:look(gestures.wheel(event, always_zooms: true)))}
  ></canvas>
}
