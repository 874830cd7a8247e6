// The open world, and the loop that moves it on. Only the loop has the world, so orders and saves
// wait for its next turn.
import browser
import widgets/toasts
import ../helper
import ../save { Save }
import ../tabs
import ../world { Brush, Order, Pace, Speed, World }
import ./controls
import ./display
import ./printer
import ./readout

// A hidden tab gets no frames, so the time between two is limited to this many seconds.
const longest_frame = 0.1

// A snapshot goes through these in turn. `take_snapshot` wants one, `play` hands a copy of the
// world to `encode`, and `take_snapshot` collects the bytes.
type Snapshot = idle | wanted | encoding | ready(List<u8>)

pub var pace = Pace {}

// Whether anything that's saved may have changed since the last snapshot. `play` keeps this up to
// date, but the viewer's orders and pace count at once, since a save may come before its next turn.
pub var has_changed = false

var is_held = false
live is_stopped = @is_held or tabs.is_ousted
live is_still = @is_stopped or @pace.is_paused
var snapshot = Snapshot.idle

// Each order has the brush and the `past_day` that it was given with, since those may change before
// it's obeyed.
var orders: List<(Order, Brush, Size?)> = []

// The world obeys before its next frame.
pub fn order(next: Order) {
  if display.gpu_state != :ready or @is_stopped { return }
  @orders.push((next, controls.brush, controls.past_day))
  if next.may_sow_or_silt() { @has_changed = true }
}

pub fn toggle_pause() { set_pace(Pace { ..@pace, is_paused: not @pace.is_paused }) }

pub fn run_at(speed: Speed) { set_pace(Pace { speed }) }

fn set_pace(next: Pace) { (@pace, @has_changed) = (next, true) }

pub fn begin(seed: u32) { play(World(seed), is_new: true) }

pub fn reopen(take save: Save) {
  @pace = save.pace
  play(World.reopen(save), is_new: false)
}

// The bytes of the world's save, as it is now, or none if no world is playing. There's only one
// snapshot, so callers have to take turns.
pub fn take_snapshot() -> List<u8>? {
  @snapshot = :wanted
  await until @snapshot is not :wanted or not play.running
  await until not encode.running
  :ready(saved) = replace(edit @snapshot, :idle) else return none
  saved
}

// An old plain takes several frames to encode, so that's done off the page's thread if it can be.
action encode(save: Save) {
  queue if running

  @snapshot = :ready(await helper.run(() => save.to_bytes()))
}

// No time passes, and nothing is sown or silted, until the work is done.
pub fn hold_still(work: fn()) {
  @is_held = true
  on_exit(() => @is_held = false)
  await work()
}

// The world keeps nothing on the GPU between frames, so its channels survive the loss of one. No
// part of it may go in a var, or the page would track every write to it, and frames would be
// slower.
action play(take first: World, is_new: Bool) {
  restart if running

  (@orders, @has_changed) = ([], is_new)
  controls.reset_for_another_plain()
  printer.cancel()
  var world = first, last_frame: F64? = none
  loop {
    frame_time = await next_turn()
    for (next, brush, past_day) in replace(edit @orders, []) { world.obey(next, brush, past_day) }
    if @snapshot is :wanted {
      (@snapshot, @has_changed) = (:encoding, false)
      encode(world.save(@pace))
    }

    now = frame_time else continue
    seconds = F32(min((now - (last_frame else now)) / 1000.0, longest_frame))
    last_frame = now
    if display.gpu_state == :ready and display.screen is some(canvas) {
      play_frame(edit world, canvas, seconds)
      if not @is_still { @has_changed = true }
    }

    for line in world.latest_news() {
      toasts.show(line, duration: if @pace.speed == :galloping { 2s } else { 5s })
    }
  }
}

// The next frame's time, or none if a snapshot is wanted first. A hidden tab gets no frames.
fn next_turn() -> F64? {
  await race(
    () => some(await Window.next_frame()),
    () => {
      await until @snapshot is :wanted
      none
    },
  )
}

fn play_frame(edit world: World, canvas: HTMLCanvasElement, seconds: F32) {
  display.fit_to_window(canvas)
  world.resize(display.window)
  world.advance(seconds, if @is_still { none } else { @pace.speed })
  display.draw(world, canvas, :window)
  readout.update(world)
  printer.print_if_requested(world)
}
