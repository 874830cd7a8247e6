// The open world, and the loop that moves it on. Only the loop has the world, so orders and saves
// wait for its next turn.
import browser
import widgets/toasts
import ../helper
import ../save { Save }
import ../tabs
import ../world { Order, Pace, Speed, World }
import ./controls
import ./display
import ./printer
import ./readout

// A hidden tab gets no frames, so the time between two is limited to this many seconds.
const longest_frame = 0.1

pub var pace = Pace {}

// Whether anything that's saved has changed since the last save was taken.
pub var has_changed = false

var is_held = false
live is_stopped = @is_held or tabs.is_ousted
var wants_save = false
var saved: List<u8>? = none

// Each order has the `past_day` at which it was given, since that may change before it's obeyed.
var orders: List<(Order, Size?)> = []

// The world obeys before its next frame.
pub fn order(next: Order) {
  if display.gpu_state != :ready or @is_stopped { return }
  @orders.push((next, controls.past_day))
  if next.brush() is not none { @has_changed = true }
}

pub fn toggle_pause() {
  (@pace.is_paused, @has_changed) = (not @pace.is_paused, true)
}

pub fn run_at(speed: Speed) { (@pace, @has_changed) = (Pace { speed }, true) }

pub fn begin(seed: u32) {
  @has_changed = true
  play(World(seed))
}

pub fn reopen(take save: Save) {
  (@has_changed, @pace) = (false, save.pace)
  play(World.reopen(save))
}

// The bytes of the world's save, as it is now.
pub fn take_save() -> List<u8>? {
  (@wants_save, @saved, @has_changed) = (true, none, false)
  await until not (@wants_save and play.running) and not pack.running
  @saved.take()
}

// An old plain takes several frames to encode, so that's done off the page's thread if it can be.
action pack(save: Save) {
  queue if running

  @saved = await helper.run(() => save.to_bytes())
}

// No time passes, and nothing is sown or silted, until the work is done.
pub fn hold_still(work: fn()) {
  @is_held = true
  on_exit(() => @is_held = false)
  await work()
}

// The world keeps nothing on the GPU between frames, so its channels survive the loss of one. No
// part of it may go in a var, or the page would track every write to it, and frames would be
// slower.
action play(take first: World) {
  restart if running

  @orders = []
  controls.reset_for_another_plain()
  printer.cancel()
  var world = first, last_frame: F64? = none
  loop {
    frame_time = await next_turn()
    for (next, day) in replace(edit @orders, []) { world.obey(next, past_day: day) }
    if replace(edit @wants_save, false) { pack(world.save(@pace)) }
    now = frame_time else continue
    seconds = F32(min((now - (last_frame else now)) / 1000.0, longest_frame))
    last_frame = now
    if display.gpu_state == :ready and display.screen is some(canvas) {
      play_frame(edit world, canvas, seconds)
    }

    for line in world.latest_news() {
      toasts.show(line, duration: if @pace.speed == :galloping { 2s } else { 5s })
    }
  }
}

// The next frame's time, or none if a save is wanted first. A hidden tab gets no frames.
fn next_turn() -> F64? {
  await race(
    () => some(await Window.next_frame()),
    () => {
      await until @wants_save
      none
    },
  )
}

fn play_frame(edit world: World, canvas: HTMLCanvasElement, seconds: F32) {
  display.fit_to_window(canvas)
  world.resize(display.window)
  is_still = @pace.is_paused or @is_stopped
  world.advance(seconds, if is_still { none } else { @pace.speed })
  @has_changed = @has_changed or not is_still
  display.draw(world, canvas, :window)
  readout.update(world)
  printer.print_if_requested(world)
}
