// A hippo steps from cell to cell, and its figure in the picture glides along after it.
import math { tau }
import shading { Vec2, direction, exp, mix, random, saturate, sin, smoothstep }
import ../rules/hippo { Hippo, adult_height }
import ../rules/wetland { Wetland }
import ./bends

// `size` is 1 for the largest hippos, `walked` counts cells, `pace` is in cells a tick, and `sunk`
// is 1 when the water covers its back. `grazing` and `yawn` run from 0 to 1, as does `luck`, which
// tells hippos apart.
pub data Figure {
  anchor: Vec2,
  angle: F32,
  luck: F32,
  lean: Vec2 = Vec2.zero(),
  size: F32 = 1,
  walked: F32 = 0,
  pace: F32 = 0,
  sunk: F32 = 1,
  grazing: F32 = 0,
  yawn: F32 = 0,
}

// Brings the figures up to date, after the wetland has moved on by `ticks`.
pub fn follow(edit figures: List<Figure>, wetland: Wetland, ticks: F32) {
  claim figures.size == max(old figures.size, wetland.hippos.size)

  for i, hippo in wetland.hippos {
    if i == figures.size {
      figures.push(Figure {
        anchor: position_of(hippo),
        angle: random(i) * tau,
        luck: random(i + 100),
      })
    }

    figures[i].glide(position_of(hippo), ticks)
    figures[i].pose(hippo, wetland, ticks)
  }

  jostle(edit figures, ticks)
}

pub fn position_of(hippo: Hippo) -> Vec2 {
  still_to_go = F32(hippo.move.ticks_left) / F32(hippo.move.ticks)
  bends.middle_of(hippo.cell()).mix(bends.middle_of(hippo.move.from), still_to_go)
}

// The share of a gap that closes in `ticks`, for something that lags by `lag` of them.
fn easing(ticks: F32, lag: F32) -> F32 { 1 - exp(-ticks / lag) }

fn Figure.glide(edit self, goal: Vec2, ticks: F32) {
  stride = (goal - @anchor) * easing(ticks, 9)
  @anchor += stride
  @walked += stride.length()
  if ticks > 0 { @pace = stride.length() / ticks }
  if stride.length() > 0 {
    heading = direction(@angle)
    @angle += heading.cross(stride).atan2(heading.dot(stride)) * easing(stride.length(), 1)
  }
}

fn Figure.pose(edit self, hippo: Hippo, wetland: Wetland, ticks: F32) {
  depth = wetland.terrain.depth(bends.cell_at(@anchor))
  is_sleepy = hippo.activity == :resting and sin(F32(wetland.now.tick) / 130 + @luck * 90) > 0.93
  ease = easing(ticks, 14)
  @size = (F32(hippo.height) / adult_height).pow(1.3) * (0.88 + @luck * 0.12)
  @sunk = mix(@sunk, saturate(F32(depth) / F32(hippo.height)), ease)
  @grazing = mix(@grazing, if hippo.move.gait == :grazing { 1 } else { 0 }, ease)
  @yawn = mix(@yawn, if is_sleepy { 1 } else { 0 }, ease)
}

// Hippos can share a cell, so their figures lean away from each other to stay apart.
fn jostle(edit figures: [Figure], ticks: F32) {
  for i in 0..figures.size {
    var push = Vec2.zero()
    for k, other in figures {
      if k != i { push += figures[i].push_from(other) }
    }

    figures[i].lean = figures[i].lean.mix(push / max(push.length(), 1), easing(ticks, 12))
  }
}

fn Figure.push_from(self, other: Figure) -> Vec2 {
  away = @at() - other.at() + direction(@luck * tau) * 0.05
  away.normalize_or_zero() * smoothstep(1.6, 0.5, away.length() / (@size + other.size)) * 1.5
}

pub fn Figure.at(self) -> Vec2 { @anchor + @lean }
