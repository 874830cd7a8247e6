import shading { vec2 }
import ./rules/fixtures
import ./rules/grid { Cell }

// A pointer can be dragged far outside the window, and a window can have no size.
data Point { x: i16, y: i16 }

type Step =
  | tap(Brush, Point)
  | drag(Brush, Point, Point)
  | pinch(Point, scale: u8)
  | key(Point, scale: u8)
  | dab_at_aim(Brush)
  | follow_next
  | stop_following
  | resize(width: u16, height: u16)
  | frame(Speed?)

type Steps = List<Step> where it.size <= 24

fn Point.at(self) -> Vec2 { vec2(F32(@x), F32(@y)) }

fn World.act(edit self, step: Step) {
  match step {
    :tap(brush, point) => @obey(:brush(:tap(point.at())), brush)
    :drag(brush, from, to) => @obey(:brush(:stroke(from.at(), to.at())), brush)
    :pinch(point, scale) =>
      @obey(:look(Motion { x: F64(point.x), y: F64(point.y), scale: F64(scale) / 50.0 }))
    :key(step_by, scale) => @obey(:steer(Motion {
      x: 0.0,
      y: 0.0,
      dx: F64(step_by.x),
      dy: F64(step_by.y),
      scale: F64(scale) / 50.0,
    }))
    :dab_at_aim(brush) => @obey(:brush(:dab_at_aim), brush)
    :follow_next => @obey(:follow_next)
    :stop_following => @obey(:stop_following)
    :resize(width, height) => @resize(vec2(F32(width), F32(height)))
    :frame(speed) => @advance(0.125, speed)
  }
}

test "whatever the viewer does, the wetland keeps time, and only its hippos dig" (steps: Steps) {
  set_time_limit(5m)
  var world = World(1), half_ticks = 0
  for step in steps {
    bed = copy world.wetland.terrain.bed
    world.act(step)

    // An eighth of a second is seven and a half ticks.
    if step is :frame(some(speed)) {
      half_ticks += 15 * Int(speed.times)
    } else {
      expect world.wetland.terrain.bed == bed
    }

    now = world.wetland.now
    expect now.day * 2400 + now.tick == 440 + half_ticks / 2
    expect 0 <= world.camera.center.x <= 160.01 and 0 <= world.camera.center.y <= 100.01
  }
}

test "following goes round the whole herd, once there's been a frame to show it" {
  var world = World(1), names = List<Text>()
  world.obey(:follow_next)
  expect world.portrait() is none

  world.advance(0.1, none)
  for _ in 0..27 {
    world.obey(:follow_next)
    names.push(world.portrait()?.name else "nobody")
  }

  expect Set.of(names).size == 26 and names[0] == "Huberta" and names[26] == "Huberta"
}

type Pixels = Int where 300 <= it <= 4000

test "in any window, the keys can sow any cell that a tap can" (
  cell: Cell,
  width: Pixels,
  height: Pixels,
) {
  set_time_limit(5m)
  var tapped = World(1)
  tapped.resize(vec2(F32(width), F32(height)))
  var keyed = copy tapped
  at = bends.middle_of(cell).max(Vec2.zero()).min(plain_size)
  tapped.stroke(:sowing, at, at)

  // Zoom right in, and go to the top left corner. Each arrow is a tenth of the window.
  keyed.obey(:steer(Motion { x: F64(width) / 2, y: F64(height) / 2, scale: 8.0 }))
  (left, up) = (
    Motion { x: 0.0, y: 0.0, dx: F64(width) / 10 },
    Motion { x: 0.0, y: 0.0, dy: F64(height) / 10 },
  )
  for _ in 0..2000 {
    keyed.obey(:steer(left))
    keyed.obey(:steer(up))
  }

  presses = at / (keyed.camera.rectangle().size / 10)
  for _ in 0..presses.x.round().to_int_clamped(0, 2000) {
    keyed.obey(:steer(Motion { ..left, dx: -left.dx }))
  }

  for _ in 0..presses.y.round().to_int_clamped(0, 2000) {
    keyed.obey(:steer(Motion { ..up, dy: -up.dy }))
  }

  keyed.obey(:brush(:dab_at_aim), :sowing)
  expect keyed.wetland.pasture.sweetness[cell] == tapped.wetland.pasture.sweetness[cell]
}

fn World.sown(self) -> List<Cell> { fixtures.sweet_grass_in(@wetland.pasture) }

test "a stroke sows nothing beyond the plain, and leaves no gap where it crosses it" {
  var world = World(1)
  world.obey(:brush(:stroke(vec2(-900, -1), vec2(900, -1))), :sowing)
  world.obey(:brush(:stroke(vec2(161, -900), vec2(161, 900))), :sowing)
  expect world.sown().is_empty() and world.ripples == Ripples()

  world.obey(:brush(:stroke(vec2(-900, 8), vec2(900, 8))), :sowing)
  expect Set.of(world.sown().map(grid.column)).size == 160
}

type Percent = Int where 0 <= it <= 100

test "at every zoom, a tap or a key sows the spot that's shown, and a tap in the margin nothing" (
  width: Pixels,
  height: Pixels,
  zoom_steps: u8,
  across: Percent,
  down: Percent,
) {
  set_time_limit(5m)
  var world = World(1)
  (window, share) = (vec2(F32(width), F32(height)), vec2(F32(across), F32(down)) / 100)
  world.resize(window)
  world.obey(:steer(Motion { x: 0.0, y: 0.0, scale: 0.0 }))
  for _ in 0..zoom_steps % 16 { world.obey(:look(Motion { x: 200.0, y: 100.0, scale: 1.3 })) }

  // This is the rectangle that's drawn.
  (shown, at) = (world.camera.rectangle(), world.camera.point_under(window * share))
  expect (at - shown.top_left - shown.size * share).length() < 0.001

  var keyed = copy world, expected = copy world
  if (at - at.max(Vec2.zero()).min(plain_size)).length() < 0.001 {
    expected.wetland.sow(bends.cell_at(at))
  }

  world.obey(:brush(:tap(window * share)), :sowing)
  expect world.sown() == expected.sown()

  keyed.obey(:steer(Motion {
    x: 0.0,
    y: 0.0,
    dx: F64(across * 40 - 2001),
    dy: F64(down * 40 - 2001),
  }))

  (ring, seen) = (keyed.camera.aim else panic("no ring"), keyed.camera.rectangle())
  expect (ring - ring.max(seen.top_left).min(seen.top_left + seen.size)).length() < 0.001

  var wetland = copy keyed.wetland
  wetland.sow(bends.cell_at(ring))
  keyed.obey(:brush(:dab_at_aim), :sowing)
  expect keyed.wetland.pasture.sweetness == wetland.pasture.sweetness
}

// A point on the plain or in its margin, in a window that has a pixel for each cell.
type Nearby = Int where -10 <= it <= 170

test "a tap, a drag or a key silts just the patch that it would have sown, and sows nothing" (
  from: (Nearby, Nearby),
  to: (Nearby, Nearby),
) {
  set_time_limit(5m)
  (start, end) = (vec2(F32(from.0), F32(from.1)), vec2(F32(to.0), F32(to.1)))

  // Sweet grass takes anywhere on a lawn.
  var sown = World(1)
  sown.wetland = Wetland.empty(fixtures.lawn(), 1)
  sown.obey(:steer(Motion { x: 0.0, y: 0.0, dx: F64(from.0 - 80), dy: F64(from.1 - 50) }))
  var silted = copy sown
  untouched = copy sown.wetland.pasture
  work: Brushwork = each(:tap(start), :stroke(start, end), :dab_at_aim)
  sown.obey(:brush(work), :sowing)
  silted.obey(:brush(work), :silting)
  expect fixtures.mud_in(silted.wetland.terrain) == sown.sown()
    and silted.wetland.pasture == untouched
  expect sown.wetland.terrain.mud.is_empty()
}

test "a sketch is painted where it was drawn, though the picture has moved, unless it's dropped" {
  var sketched = World(1), stroked = World(1)
  sketched.obey(:brush(:sketch(vec2(10, 90), vec2(50, 90))))
  sketched.obey(:drop_sketch)
  sketched.obey(:brush(:sketch(vec2(100, 20), vec2(120, 30))))
  sketched.obey(:look(Motion { x: 0.0, y: 0.0, scale: 2.0 }))
  expect sketched.wetland == stroked.wetland

  sketched.obey(:brush(:paint_sketch), :silting)
  stroked.obey(:brush(:stroke(vec2(100, 20), vec2(120, 30))), :silting)
  expect sketched.wetland == stroked.wetland
}

test "what's sketched on a past day's map isn't painted on today's" {
  var world = World(1)
  world.obey(:brush(:sketch(vec2(100, 20), vec2(120, 30))), :silting, past_day: 0)
  world.obey(:brush(:paint_sketch), :silting)
  expect world.wetland == Wetland(1)
}

test "a tap on a hippo follows it, and silts nothing" {
  var world = World(1)
  world.advance(0.1, none)
  world.obey(:brush(:tap(world.figures[14].at())), :silting)
  expect world.portrait()?.name == "Lesedi" and world.wetland.terrain.mud.is_empty()
}

test "a past day's map zooms and pans as today's does" {
  var past = World(1), present = World(1)
  motion = Motion { x: 40.0, y: 30.0, dx: -9.0, scale: 2.0 }
  order: Order = each(:look(motion), :steer(motion))
  past.obey(order, past_day: 0)
  present.obey(order)
  expect past.camera == present.camera and past.camera.zoom == 2
}

test "a past day's map is the same, however the frames fell" {
  set_time_limit(5m)
  var slow = World(1), quick = World(1)
  for _ in 0..256 { slow.advance(0.125, :trotting) }
  for _ in 0..32 { quick.advance(0.25, :galloping) }
  expect quick.wetland == slow.wetland and quick.album == slow.album
  expect quick.album.page(3)?.day == 3
}
