// The canvas, and what a mouse or a finger does on it.
import browser
import shading { Vec2, vec2 }
import extra/gestures
import ./display
import ./session

// A press that's this soon after another, and this near it, is the rest of a double click.
const double_click_ms = 500.0
const double_click_pixels = 40

// A finger may slide for this long before the other finger of its pinch lands.
const pinch_ms = 300.0

// What the pointers that are down are doing. A finger is `sketching` until it's plainly not a
// pinch, and has the time at which it began to slide.
type Gesture = ignored | panning | sketching(since: F64?) | brushing

fn point(x: F64, y: F64) -> Vec2 { vec2(F32(x), F32(y)) }

// `at` is in the window's pixels, and `time` is in milliseconds on the page's clock.
data Press { at: Vec2, time: F64 }

// This reads the clock, since the stamp on the browser's own event keeps real time even in a test.
// The event that a view's handler gets is always stamped by the page's clock.
fn Press.new(x: F64, y: F64) -> Press { Press { at: point(x, y), time: window.performance.now() } }

fn Press.is_repeated_by(self, event: PointerEvent) -> Bool {
  event.time_stamp - @time <= double_click_ms
    and (point(event.client_x, event.client_y) - @at).length() <= double_click_pixels
}

pub view Plain() {
  var pointers = gestures.Pointers()
  var gesture = Gesture.ignored

  // The latest press, unless it was meant for the ground. A click may close a panel, so that the
  // rest of a double click lands on the ground behind it.
  var press_elsewhere: Press? = none

  // This hears the presses that the canvas doesn't. It has to capture them, since a dialog keeps
  // them from the page's own handlers.
  task watch_panels {
    document.on_pointerdown(event => {
      if event.target?.as<HTMLCanvasElement>() != display.screen {
        @press_elsewhere = Press(event.client_x, event.client_y)
      }
    }, capture: true)

    await until false
  }

  // One finger or the main button has the brush. Two fingers, another button or Shift moves the
  // picture.
  fn press(event: PointerEvent) {
    @pointers.press(event)
    session.order(:drop_sketch)
    @gesture = if event.button != 0 or event.shift or @pointers.count() > 1 {
      :panning
    } else if @press_elsewhere is some(earlier) and earlier.is_repeated_by(event) {
      :ignored
    } else if event.touch {
      :sketching(none)
    } else {
      :brushing
    }

    // A press that's ignored wasn't meant for the ground either, so a third click goes by that one.
    @press_elsewhere = if @gesture == :ignored {
      Press(event.client_x, event.client_y)
    } else {
      none
    }
  }

  fn drag(event: PointerEvent) {
    motion = @pointers.move(event) else return
    (from, to) = (point(motion.x - motion.dx, motion.y - motion.dy), point(motion.x, motion.y))
    match @gesture {
      :ignored => {}
      :panning => session.order(:look(motion))
      :brushing => session.order(:brush(:stroke(from, to)))
      :sketching(since) => {
        began = since else event.time_stamp
        session.order(:brush(:sketch(from, to)))
        if event.time_stamp - began < pinch_ms { @gesture = :sketching(began) } else { paint() }
      }
    }
  }

  fn paint() {
    session.order(:brush(:paint_sketch))
    @gesture = :brushing
  }

  fn lift(event: PointerEvent) {
    if @gesture is :sketching(_) { paint() }
    if @pointers.lift(event) and @gesture == :brushing {
      session.order(:brush(:tap(point(event.x, event.y))))
    }
  }

  <canvas
    role="img"
    aria-label="A green floodplain from above, where hippos wear blue channels between their pools and their pasture."
    on.mount={display.draw_on(element)}
    on.pointerdown={press(event)}
    on.pointermove={drag(event)}
    on.pointerup={lift(event)}
    on.pointercancel={@pointers.cancel(event)}
    on.contextmenu={event.prevent_default()}
    on.wheel.prevent={session.order(:look(gestures.wheel(event, always_zooms: true)))}
  ></canvas>
}
