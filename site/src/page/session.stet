// The page's state, and the loop that moves the world on and draws it.
import browser
import gpu
import graphics
import shading { vec2 }
import widgets/toasts
import ../companion { Portrait }
import ../helper
import ../picture { Caption }
import ../rules/calendar { Calendar }
import ../rules/census { Census }
import ../save { Save }
import ../scene/chart { Symbol }
import ../tabs
import ../world { Brush, Framing, Order, Pace, Speed, World }

// A hidden tab gets no frames, so the time between two is limited to this many seconds.
const longest_frame = 0.1

// A GPU that's `away` has been here before, and one that's `missing` never has.
pub type GpuState = sought | ready | away | missing

pub var gpu_state = GpuState.sought
pub var latest_census: Census? = none
pub var portrait: Portrait? = none
pub var pace = Pace {}
pub var brush = Brush.sowing
pub var has_sown = false
pub var shows_map = false
pub var window = vec2(1, 1)

// The day that the map is asked for, and the nearest that the album has. Both are none for today.
pub var past_day: Size? = none
pub var mapped_day: Size? = none

// Whether anything that's saved has changed since the last save was taken.
pub var has_changed = false

var is_held = false
live is_stopped = @is_held or tabs.is_ousted
var picture_name: Text? = none
var wants_save = false
var saved: List<u8>? = none
var screen: HTMLCanvasElement? = none

// Each order has the `past_day` at which it was given, since that may change before it's obeyed.
var orders: List<(Order, Size?)> = []

pub fn draw_on(canvas: HTMLCanvasElement) { @screen = canvas }

// The world obeys before its next frame.
pub fn order(next: Order) {
  if @gpu_state != :ready or @is_stopped { return }
  @orders.push((next, @past_day))
  if next.brush() is not none { @has_changed = true }
}

pub fn toggle_pause() {
  (@pace.is_paused, @has_changed) = (not @pace.is_paused, true)
}

pub fn run_at(speed: Speed) { (@pace, @has_changed) = (Pace { speed }, true) }

pub fn switch_brush() {
  @brush = if @brush == :sowing { :silting } else { :sowing }
}

pub fn toggle_map() { (@shows_map, @past_day) = (not @shows_map, none) }

pub fn look_back(day: Size?) { @past_day = day }

// The picture is drawn with the next frame.
pub fn save_picture(name: Str) { @picture_name = name }

pub fn begin(seed: u32) {
  (@orders, @past_day, @has_changed) = ([], none, true)
  play(World(seed))
}

pub fn reopen(take save: Save) {
  (@orders, @past_day, @has_changed, @pace) = ([], none, false, save.pace)
  play(World.reopen(save))
}

// The bytes of the world's save, as it is now.
pub fn take_save() -> List<u8>? {
  (@wants_save, @saved, @has_changed) = (true, none, false)
  await until not (@wants_save and play.running) and not pack.running
  @saved.take()
}

// An old plain takes several frames to encode, so that's done off the page's thread if it can be.
action pack(save: Save) {
  queue if running

  @saved = await helper.run(() => save.to_bytes())
}

// No time passes, and nothing is sown or silted, until the work is done.
pub fn hold_still(work: fn()) {
  @is_held = true
  on_exit(() => @is_held = false)
  await work()
}

// A browser may take its GPU away, as after a long sleep, and then have none for a while.
task find_gpu {
  loop {
    if await gpu.start() {
      @gpu_state = :ready
      await gpu.lost()
      @gpu_state = :away
    } else if @gpu_state == :sought {
      @gpu_state = :missing
    }

    await sleep(2s)
  }
}

// The world keeps nothing on the GPU between frames, so its channels survive the loss of one. No
// part of it may go in a var, or the page would track every write to it, and frames would be
// slower.
action play(take first: World) {
  restart if running

  // Silting can't be undone, so it isn't carried over to another plain.
  (@picture_name, @brush) = (none, :sowing)
  var world = first, last_frame: F64? = none
  loop {
    frame_time = await next_turn()
    for (next, day) in replace(edit @orders, []) { world.obey(next, past_day: day) }
    if replace(edit @wants_save, false) { pack(world.save(@pace)) }
    now = frame_time else continue
    seconds = F32(min((now - (last_frame else now)) / 1000.0, longest_frame))
    last_frame = now
    if @gpu_state == :ready and @screen is some(canvas) { play_frame(edit world, canvas, seconds) }
    for line in world.latest_news() {
      toasts.show(line, duration: if @pace.speed == :galloping { 2s } else { 5s })
    }
  }
}

// The next frame's time, or none if a save is wanted first. A hidden tab gets no frames.
fn next_turn() -> F64? {
  await race(
    () => some(await Window.next_frame()),
    () => {
      await until @wants_save
      none
    },
  )
}

fn play_frame(edit world: World, canvas: HTMLCanvasElement, seconds: F32) {
  graphics.resize_to_display(canvas)
  @window = vec2(F32(canvas.client_width), F32(canvas.client_height))
  world.resize(@window)
  is_still = @pace.is_paused or @is_stopped
  world.advance(seconds, if is_still { none } else { @pace.speed })
  @has_changed = @has_changed or not is_still
  draw(world, canvas, :window)
  report(world)
  if @picture_name.take() is some(name) { print(world, name) }
}

fn draw(world: World, canvas: HTMLCanvasElement, framing: Framing) {
  if @shows_map { world.draw_map(canvas, @past_day, framing) } else { world.draw(canvas, framing) }
}

fn print(world: World, name: Str) {
  canvas = picture.blank()
  draw(world, canvas, :print)
  date = if @mapped_day is some(day) { Calendar { day } } else { world.wetland.now }
  legend =
    Symbol.all.filter(symbol => @shows_map and (symbol.is_on_past_maps or @mapped_day is none))
  picture.download(canvas, Caption { name, date, legend })
}

// Copies out what the panels show.
fn report(world: World) {
  @mapped_day = if @past_day is some(day) { world.album.page(day)?.day } else { none }
  @latest_census = Census(world.wetland)
  @portrait = world.portrait()
  @has_sown = @has_sown or world.wetland.pasture.has_sweet_grass()
}
