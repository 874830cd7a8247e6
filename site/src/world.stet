// The wetland as the viewer meets it: moving in real time, and drawn on a canvas.
import browser
import graphics { Frame }
import shading { Camera2d, Vec2, black, saturate, white }
import extra/gestures { Motion }
import ./album { Album }
import ./camera { Camera }
import ./companion { Portrait }
import ./news { News }
import ./rules/total
import ./rules/wetland { Wetland }
import ./save { Save }
import ./scene/bends
import ./scene/chart { Sheet }
import ./scene/egrets
import ./scene/figures { Figure }
import ./scene/fireflies
import ./scene/ground
import ./scene/hippos
import ./scene/layers { Layers, plain_size }
import ./scene/margin
import ./scene/mud { Mud }
import ./scene/plants { Plants }
import ./scene/rain
import ./scene/rings { Ring }
import ./scene/ripples { Ripples }
import ./scene/sky { Sky }
import ./scene/trees { Tree }

pub const ticks_per_second = 60

pub table Speed | times: u8 {
  ambling       | 1
  trotting      | 4
  galloping     | 16
}

pub data Pace { speed: Speed = :ambling, is_paused: Bool = false }

// The `window` shows what the camera does, with the viewer's markers. A `print` has the whole
// plain, and none of those.
pub type Framing = window | print

pub type Brush = sowing | silting

// What can be done with either brush. Points are in the window's pixels. A `sketch` is a stroke
// that may turn out to begin a pinch, so it does nothing until it's painted.
pub type Brushwork =
  | tap(Vec2)
  | stroke(from: Vec2, to: Vec2)
  | sketch(from: Vec2, to: Vec2)
  | paint_sketch
  | dab_at_aim

// What the viewer can do. Pointers `look`, and the keys `steer`.
pub type Order =
  | brush(Brushwork)
  | drop_sketch
  | look(Motion)
  | steer(Motion)
  | follow_next
  | stop_following

pub fn Order.may_sow_or_silt(self) -> Bool { self is :brush(work) and work is not :sketch(_, _) }

// `unspent` is the part of a tick that's left over from the last frame. `time_lapse` goes from 0 to
// 1 as the light is held at noon, since day and night would flicker at the highest speed. The
// `sketch` is in the plain's cells, since the camera may move before it's painted.
pub type World {
  pub readonly wetland: Wetland,
  seed: u32,
  groves: List<Tree>,
  news: News,
  pub readonly album: Album,
  camera: Camera = Camera(),
  figures: List<Figure> = [],
  ripples: Ripples = Ripples(),
  sketch: List<(Vec2, Vec2)> = [],
  followed: Size? = none,
  seconds: F64 = 0.0,
  time_lapse: F32 = 0,
  unspent: F32 = 0,
}
  claim @figures.size <= @wetland.hippos.size
  claim if @followed is some(number) { number < @figures.size }

pub fn World.new(seed: u32) -> World {
  claim never panics

  wetland = Wetland(seed)
  var album = Album()
  album.record(0, wetland.terrain.bed)
  groves = trees.plant(wetland.terrain.land.islands, seed)
  World { seed, groves, news: News(wetland), wetland, album }
}

pub fn World.save(self, pace: Pace) -> Save {
  claim @goes_on_from(result) and result.pace == pace

  Save {
    seed: @seed,
    wetland: @wetland,
    album: @album,
    news: @news,
    figures: @figures,
    seconds: @seconds,
    time_lapse: @time_lapse,
    pace,
  }
}

pub fn World.reopen(take save: Save) -> World {
  claim never panics
  claim result.goes_on_from(save)

  Save { seed, wetland, album, news, figures, seconds, time_lapse, .. } = take save
  groves = trees.plant(wetland.terrain.land.islands, seed)
  World { seed, groves, news, wetland, album, figures, seconds, time_lapse }
}

// The simulation, its past maps and the news that's been told are just as they are in the save.
spec fn World.goes_on_from(self, save: Save) -> Bool {
  identical(@wetland, save.wetland)
    and identical(@album, save.album)
    and identical(@news, save.news)
}

pub fn World.latest_news(edit self) -> List<Text> { @news.latest(@wetland) }

pub fn World.resize(edit self, window: Vec2) { @camera.resize(window) }

// `brush` is the one that was on as the order was given, and `past_day` is the day that the map
// showed then, unless that was today.
pub fn World.obey(edit self, order: Order, brush: Brush = :sowing, past_day: Size? = none) {
  claim never panics

  // Nothing is sown or silted while a past day's map is shown.
  claim if past_day is not none { identical(@wetland, old @wetland) }

  // Only brushwork sows or silts, and a sketch doesn't until it's painted.
  claim if order is not :brush(_) or order is :brush(:sketch(_, _)) {
    identical(@wetland, old @wetland)
  }

  // Silting sows nothing, and nothing else spreads mud.
  claim if brush == :silting {
    identical(@wetland.pasture, old @wetland.pasture)
  } else {
    identical(@wetland.terrain, old @wetland.terrain)
  }

  match order {
    :brush(work) => if past_day is none { @use_brush(brush, work) }
    :drop_sketch => @sketch.clear()
    :look(motion) => @camera.follow(motion)
    :steer(motion) => @camera.steer(motion)
    :follow_next => @follow_next()
    :stop_following => {
      @camera.drop_aim()
      if @followed.take() is not none { @camera.back_off() }
    }
  }
}

fn World.use_brush(edit self, brush: Brush, work: Brushwork) {
  match work {
    :tap(pointer) => @tap(brush, @camera.point_under(pointer))
    :stroke(from, to) => @stroke(brush, @camera.point_under(from), @camera.point_under(to))
    :sketch(from, to) => @sketch.push((@camera.point_under(from), @camera.point_under(to)))
    :paint_sketch => {
      for (from, to) in replace(edit @sketch, []) { @stroke(brush, from, to) }
    }
    :dab_at_aim => @stroke(brush, @camera.target(), @camera.target())
  }
}

fn World.tap(edit self, brush: Brush, at: Vec2) {
  if companion.hippo_at(at, @figures) is some(number) {
    @follow(number)
  } else {
    @stroke(brush, at, at)
  }
}

// There are no figures until the first frame.
fn World.follow_next(edit self) {
  if @figures.is_empty() { return }
  @follow(@followed.map(last => (last + 1) % @figures.size) else 0)
}

fn World.follow(edit self, number: Size) {
  proved require number < @figures.size

  @followed = number
  @camera.close_in()
}

pub fn World.portrait(self) -> Portrait? { Portrait(@wetland, try @followed) }

// Sows or silts all along a stroke, so that a quick one leaves no gaps.
fn World.stroke(edit self, brush: Brush, from: Vec2, to: Vec2) {
  if is_on_plain(to) {
    @ripples.dab(if brush == :sowing { :sowing } else { :silting }, to)
  }

  handfuls = ((to - from).length() / 2).to_int_clamped(1, 10_000)
  for k in 0..=handfuls {
    at = from.mix(to, F32(k) / F32(handfuls))
    if not is_on_plain(at) { continue }
    match brush {
      :sowing => @wetland.sow(bends.cell_at(at))
      :silting => @wetland.silt(bends.cell_at(at))
    }
  }
}

// The very edge counts, even if rounding has put it a hair outside.
fn is_on_plain(at: Vec2) -> Bool {
  -0.001 < at.x < plain_size.x + 0.001 and -0.001 < at.y < plain_size.y + 0.001
}

// The speed is none while the world is paused.
pub fn World.advance(edit self, seconds: F32, speed: Speed?) {
  claim never panics except [total.add]

  ticks = seconds * ticks_per_second * F32(speed?.times else 0)
  @unspent += ticks
  while @unspent >= 1 {
    @wetland.tick()
    @album.record(@wetland.now.day, @wetland.terrain.bed)
    @unspent -= 1
  }

  figures.follow(edit @figures, @wetland, ticks)
  @camera.glide(@followed.map(number => @figures[number].at()), seconds)
  @ripples.spread(seconds)
  if speed is not none {
    @ripples.stir(@figures, F32(@seconds), F32(@seconds + seconds))
    @seconds += seconds
    @time_lapse = saturate(@time_lapse + (if speed == :galloping { seconds } else { -seconds }))
  }
}

pub fn World.draw(self, canvas: HTMLCanvasElement, framing: Framing) {
  var frame = Frame(canvas)
  sky = @sky(frame, framing)
  stirring = if framing == :print { @ripples.without_dabs() } else { @ripples }
  layers = Layers(edit frame, @wetland)
  growth = Plants(layers)
  silt = Mud.of(edit frame, @mud_shown(framing))
  margin.render_within(frame, @rectangle(framing), (edit pass) => {
    ground.draw(edit pass, layers, sky)
    stirring.draw(edit pass, layers, sky)
    plants.draw(edit pass, growth, sky)
    if silt is some(mud) { mud.draw(edit pass, sky) }
    if framing == :window and @followed is some(number) {
      rings.draw(edit pass, companion.markers(@wetland.hippos[number], @figures[number]), sky)
    }

    hippos.draw(edit pass, @figures, sky)
    trees.draw(edit pass, @groves, sky)
    rings.draw(edit pass, fireflies.lights(@wetland.terrain, sky), sky)
    egrets.draw(edit pass, sky)
    rain.draw(edit pass, sky)
    rings.draw(edit pass, @aim_marker(sky, framing), sky)
  })
}

// Draws the map as it was on a past day, or as it is now.
pub fn World.draw_map(self, canvas: HTMLCanvasElement, past_day: Size?, framing: Framing) {
  (frame, terrain) = (Frame(canvas), @wetland.terrain)
  sky = @sky(frame, framing)
  sheet = if past_day is some(day) and @album.page(day) is some(page) {
    Sheet { land: terrain.land, bed: page.bed }
  } else {
    Sheet {
      land: terrain.land,
      bed: terrain.bed,
      sweetness: @wetland.pasture.sweetness,
      hippos: @figures,
      mud: @mud_shown(framing),
    }
  }

  chart.draw(frame, sheet, @aim_marker(sky, framing), @rectangle(framing), sky)
}

fn World.mud_shown(self, framing: Framing) -> [Bool] {
  if framing == :print { [] } else { @wetland.terrain.mud }
}

// A ring round the patch that the keys would sow or silt. Its dark edge shows on the map's paper.
fn World.aim_marker(self, sky: Sky, framing: Framing) -> List<Ring> {
  if framing == :print { return [] }
  at = @camera.aim else return []
  width = max(0.15, sky.pixel * 0.75)
  rim = Ring { at, color: white.opaque(), radius: wetland.brush_radius, width }
  [Ring { ..rim, color: black.with_alpha(0.5), width: width * 7 / 3 }, rim]
}

fn World.rectangle(self, framing: Framing) -> Camera2d {
  if framing == :print { Camera().rectangle() } else { @camera.rectangle() }
}

fn World.sky(self, frame: Frame, framing: Framing) -> Sky {
  Sky(@wetland.now, @time_lapse, F32(@seconds), @rectangle(framing).size.y / F32(frame.height))
}
