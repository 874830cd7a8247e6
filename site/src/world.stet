// The wetland as the viewer meets it: moving in real time, and drawn on a canvas.
import browser
import graphics { Frame }
import shading { Camera2d, Vec2, black, saturate, white }
import extra/gestures { Motion }
import ./album { Album }
import ./camera { Camera }
import ./companion { Portrait }
import ./news { News }
import ./rules/total
import ./rules/wetland { Wetland }
import ./save { Save }
import ./scene/bends
import ./scene/chart { Sheet }
import ./scene/egrets
import ./scene/figures { Figure }
import ./scene/fireflies
import ./scene/ground
import ./scene/hippos
import ./scene/layers { Layers, plain_size }
import ./scene/margin
import ./scene/mud { Mud }
import ./scene/plants { Plants }
import ./scene/rain
import ./scene/rings { Ring }
import ./scene/ripples { Ripples }
import ./scene/sky { Sky }
import ./scene/trees { Tree }

pub const ticks_per_second = 60

pub table Speed | times: u8 {
  ambling       | 1
  trotting      | 4
  galloping     | 16
}

pub data Pace { speed: Speed = :ambling, is_paused: Bool = false }

// The `window` shows what the camera does, with the viewer's markers. A `print` has the whole
// plain, and none of those.
pub type Framing = window | print

pub type Brush = sowing | silting

// What the viewer can do. Points are in the window's pixels. The keys `steer` and `dab_at_aim`. A
// `sketch` is a stroke that may turn out to begin a pinch, so it does nothing until it's painted.
pub type Order =
  | look(Motion)
  | stroke(brush: Brush, from: Vec2, to: Vec2)
  | sketch(from: Vec2, to: Vec2)
  | paint_sketch(Brush)
  | drop_sketch
  | tap(Brush, Vec2)
  | steer(Motion)
  | dab_at_aim(Brush)
  | follow_next
  | stop_following

pub fn Order.brush(self) -> Brush? {
  match self {
    :stroke(brush, _, _) | :paint_sketch(brush) | :tap(brush, _) | :dab_at_aim(brush) => brush
    else => none
  }
}

// `unspent` is the part of a tick that's left over from the last frame. `time_lapse` goes from 0 to
// 1 as the light is held at noon, since day and night would flicker at the highest speed. The
// `sketch` is in the plain's cells, since the camera may move before it's painted.
pub type World {
  pub readonly wetland: Wetland,
  seed: u32,
  groves: List<Tree>,
  news: News,
  pub readonly album: Album,
  camera: Camera = Camera(),
  figures: List<Figure> = [],
  ripples: Ripples = Ripples(),
  sketch: List<(Vec2, Vec2)> = [],
  followed: Size? = none,
  seconds: F64 = 0.0,
  time_lapse: F32 = 0,
  unspent: F32 = 0,
}
  claim @figures.size <= @wetland.hippos.size
  claim if @followed is some(number) { number < @figures.size }

pub fn World.new(seed: u32) -> World {
  claim never panics

  wetland = Wetland(seed)
  var album = Album()
  album.record(0, wetland.terrain.bed)
  groves = trees.plant(wetland.terrain.land.islands, seed)
  World { seed, groves, news: News(wetland), wetland, album }
}

pub fn World.save(self, pace: Pace) -> Save {
  claim @goes_on_from(result) and result.pace == pace

  Save {
    seed: @seed,
    wetland: @wetland,
    album: @album,
    news: @news,
    figures: @figures,
    seconds: @seconds,
    time_lapse: @time_lapse,
    pace,
  }
}

pub fn World.reopen(take save: Save) -> World {
  claim never panics
  claim result.goes_on_from(save)

  Save { seed, wetland, album, news, figures, seconds, time_lapse, .. } = take save
  groves = trees.plant(wetland.terrain.land.islands, seed)
  World { seed, groves, news, wetland, album, figures, seconds, time_lapse }
}

// The simulation, its past maps and the news that's been told are just as they are in the save.
spec fn World.goes_on_from(self, save: Save) -> Bool {
  identical(@wetland, save.wetland)
    and identical(@album, save.album)
    and identical(@news, save.news)
}

pub fn World.latest_news(edit self) -> List<Text> { @news.latest(@wetland) }

pub fn World.resize(edit self, window: Vec2) { @camera.resize(window) }

// `past_day` is the day that the map showed as the order was given, unless that was today.
pub fn World.obey(edit self, order: Order, past_day: Size? = none) {
  claim never panics

  // Nothing is sown or silted while a past day's map is shown.
  claim if past_day is not none { identical(@wetland, old @wetland) }

  // Silting sows nothing, and nothing else spreads mud.
  claim if order is :stroke(:silting, _, _)
      | :paint_sketch(:silting)
      | :tap(:silting, _)
      | :dab_at_aim(:silting) {
    identical(@wetland.pasture, old @wetland.pasture)
  } else {
    identical(@wetland.terrain, old @wetland.terrain)
  }

  if past_day is not none and (order.brush() is not none or order is :sketch(_, _)) { return }
  match order {
    :look(motion) => @camera.follow(motion)
    :stroke(brush, from, to) => @stroke(brush, @camera.point_under(from), @camera.point_under(to))
    :sketch(from, to) => @sketch.push((@camera.point_under(from), @camera.point_under(to)))
    :paint_sketch(brush) => {
      for (from, to) in replace(edit @sketch, []) { @stroke(brush, from, to) }
    }
    :drop_sketch => @sketch.clear()
    :tap(brush, pointer) => @tap(brush, @camera.point_under(pointer))
    :steer(motion) => @camera.steer(motion)
    :dab_at_aim(brush) => @stroke(brush, @camera.target(), @camera.target())
    :follow_next => @follow_next()
    :stop_following => {
      @camera.drop_aim()
      if @followed.take() is not none { @camera.back_off() }
    }
  }
}

fn World.tap(edit self, brush: Brush, at: Vec2) {
  if companion.hippo_at(at, @figures) is some(number) {
    @follow(number)
  } else {
    @stroke(brush, at, at)
  }
}

// There are no figures until the first frame.
fn World.follow_next(edit self) {
  if @figures.is_empty() { return }
  @follow(@followed.map(last => (last + 1) % @figures.size) else 0)
}

fn World.follow(edit self, number: Size) {
  proved require number < @figures.size

  @followed = number
  @camera.close_in()
}

pub fn World.portrait(self) -> Portrait? { Portrait(@wetland, try @followed) }

// Sows or silts all along a stroke, so that a quick one leaves no gaps.
fn World.stroke(edit self, brush: Brush, from: Vec2, to: Vec2) {
  if is_on_plain(to) {
    @ripples.dab(if brush == :sowing { :sowing } else { :silting }, to)
  }

  handfuls = ((to - from).length() / 2).to_int_clamped(1, 10_000)
  for k in 0..=handfuls {
    at = from.mix(to, F32(k) / F32(handfuls))
    if not is_on_plain(at) { continue }
    match brush {
      :sowing => @wetland.sow(bends.cell_at(at))
      :silting => @wetland.silt(bends.cell_at(at))
    }
  }
}

// The very edge counts, even if rounding has put it a hair outside.
fn is_on_plain(at: Vec2) -> Bool {
  -0.001 < at.x < plain_size.x + 0.001 and -0.001 < at.y < plain_size.y + 0.001
}

// The speed is none while the world is paused.
pub fn World.advance(edit self, seconds: F32, speed: Speed?) {
  claim never panics except [total.add]

  ticks = seconds * ticks_per_second * F32(speed?.times else 0)
  @unspent += ticks
  while @unspent >= 1 {
    @wetland.tick()
    @album.record(@wetland.now.day, @wetland.terrain.bed)
    @unspent -= 1
  }

  figures.follow(edit @figures, @wetland, ticks)
  @camera.glide(@followed.map(number => @figures[number].at()), seconds)
  @ripples.spread(seconds)
  if speed is not none {
    @ripples.stir(@figures, F32(@seconds), F32(@seconds + seconds))
    @seconds += seconds
    @time_lapse = saturate(@time_lapse + (if speed == :galloping { seconds } else { -seconds }))
  }
}

pub fn World.draw(self, canvas: HTMLCanvasElement, framing: Framing) {
  var frame = Frame(canvas)
  sky = @sky(frame, framing)
  stirring = if framing == :print { @ripples.without_dabs() } else { @ripples }
  layers = Layers(edit frame, @wetland)
  growth = Plants(layers)
  silt = Mud.of(edit frame, @mud_shown(framing))
  margin.render_within(frame, @rectangle(framing), (edit pass) => {
    ground.draw(edit pass, layers, sky)
    stirring.draw(edit pass, layers, sky)
    plants.draw(edit pass, growth, sky)
    if silt is some(mud) { mud.draw(edit pass, sky) }
    if framing == :window and @followed is some(number) {
      rings.draw(edit pass, companion.markers(@wetland.hippos[number], @figures[number]), sky)
    }

    hippos.draw(edit pass, @figures, sky)
    trees.draw(edit pass, @groves, sky)
    rings.draw(edit pass, fireflies.lights(@wetland.terrain, sky), sky)
    egrets.draw(edit pass, sky)
    rain.draw(edit pass, sky)
    rings.draw(edit pass, @aim_marker(sky, framing), sky)
  })
}

// Draws the map as it was on a past day, or as it is now.
pub fn World.draw_map(self, canvas: HTMLCanvasElement, past_day: Size?, framing: Framing) {
  (frame, terrain) = (Frame(canvas), @wetland.terrain)
  sky = @sky(frame, framing)
  sheet = if past_day is some(day) and @album.page(day) is some(page) {
    Sheet { land: terrain.land, bed: page.bed }
  } else {
    Sheet {
      land: terrain.land,
      bed: terrain.bed,
      sweetness: @wetland.pasture.sweetness,
      hippos: @figures,
      mud: @mud_shown(framing),
    }
  }

  chart.draw(frame, sheet, @aim_marker(sky, framing), @rectangle(framing), sky)
}

fn World.mud_shown(self, framing: Framing) -> [Bool] {
  if framing == :print { [] } else { @wetland.terrain.mud }
}

// A ring round the patch that the keys would sow or silt. Its dark edge shows on the map's paper.
fn World.aim_marker(self, sky: Sky, framing: Framing) -> List<Ring> {
  if framing == :print { return [] }
  at = @camera.aim else return []
  width = max(0.15, sky.pixel * 0.75)
  rim = Ring { at, color: white.opaque(), radius: wetland.brush_radius, width }
  [Ring { ..rim, color: black.with_alpha(0.5), width: width * 7 / 3 }, rim]
}

fn World.rectangle(self, framing: Framing) -> Camera2d {
  if framing == :print { Camera().rectangle() } else { @camera.rectangle() }
}

fn World.sky(self, frame: Frame, framing: Framing) -> Sky {
  Sky(@wetland.now, @time_lapse, F32(@seconds), @rectangle(framing).size.y / F32(frame.height))
}
