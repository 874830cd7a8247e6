// The page's state, and the loop that moves the world on and draws it.
import browser
import gpu
import graphics
import router
import shading { vec2 }
import widgets/toasts
import ../companion { Portrait }
import ../rules/census { Census }
import ../world { Order, Speed, World }

// A hidden tab gets no frames, so the time between two is limited to this many seconds.
const longest_frame = 0.1

// A GPU that's `away` has been here before, and one that's `missing` never has.
pub type GpuState = sought | ready | away | missing

pub var gpu_state = GpuState.sought
pub var latest_census: Census? = none
pub var portrait: Portrait? = none
pub var speed = Speed.ambling
pub var is_paused = false
pub var has_sown = false
pub var shows_map = false
pub var window = vec2(1, 1)

// The day that the map is asked for, and the nearest that the album has. Both are none for today.
pub var past_day: Size? = none
pub var mapped_day: Size? = none

var seed: u32 = 1
var screen: HTMLCanvasElement? = none
var orders: List<Order> = []

pub fn draw_on(canvas: HTMLCanvasElement) { @screen = canvas }

// The world obeys before its next frame.
pub fn order(next: Order) {
  if @gpu_state == :ready { @orders.push(next) }
}

pub fn toggle_pause() { @is_paused = not @is_paused }

pub fn run_at(chosen: Speed) { (@speed, @is_paused) = (chosen, false) }

pub fn toggle_map() { (@shows_map, @past_day) = (not @shows_map, none) }

pub fn look_back(day: Size?) { @past_day = day }

pub fn start_over() {
  (@seed, @past_day) = (@seed +% u32(1 + Random.below(1_000_000)), none)
}

// Nothing is saved, so leaving the page loses the plain.
task guard_plain {
  run while @has_sown or (@latest_census?.channel_area else 0) > 0

  await router.ask_before_leaving("Leave this floodplain? Its channels will be lost.")
}

// A browser may take its GPU away, as after a long sleep, and then have none for a while.
task find_gpu {
  loop {
    if await gpu.start() {
      @gpu_state = :ready
      await gpu.lost()
      @gpu_state = :away
    } else if @gpu_state == :sought {
      @gpu_state = :missing
    }

    await sleep(2s)
  }
}

// The world keeps nothing on the GPU between frames, so its channels survive the loss of one.
task play {
  restart on @seed

  var world = World(@seed)
  var last_frame = await Window.next_frame()
  loop {
    now = await Window.next_frame()
    seconds = F32(min((now - last_frame) / 1000.0, longest_frame))
    last_frame = now
    if @gpu_state == :ready and @screen is some(canvas) { play_frame(edit world, canvas, seconds) }
    for line in world.latest_news() {
      toasts.show(line, duration: if @speed == :galloping { 2s } else { 5s })
    }
  }
}

fn play_frame(edit world: World, canvas: HTMLCanvasElement, seconds: F32) {
  graphics.resize_to_display(canvas)
  @window = vec2(F32(canvas.client_width), F32(canvas.client_height))
  world.resize(@window)
  for next in replace(edit @orders, []) { world.obey(next) }
  world.advance(seconds, if @is_paused { none } else { @speed })
  if @shows_map { world.draw_map(canvas, @past_day) } else { world.draw(canvas) }
  report(world)
}

// Copies out what the panels show.
fn report(world: World) {
  @mapped_day = if @past_day is some(day) { world.album.page(day)?.day } else { none }
  @latest_census = Census(world.wetland)
  @portrait = world.portrait()
  @has_sown = @has_sown or world.wetland.pasture.has_sweet_grass()
}
