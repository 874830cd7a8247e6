fn stirred_by(figure: Figure) -> List<Cause> {
  var ripples = Ripples()
  for frame in 0..180 { ripples.stir([figure], F32(frame) / 60, F32(frame + 1) / 60) }
  ripples.all.map(ripple => ripple.cause)
}

const sleeper = Figure { anchor: shading.vec2(5, 5), angle: 0, luck: 0.3 }

expect stirred_by(sleeper) == [:breathing]
expect stirred_by(Figure { ..sleeper, pace: 0.1 }) == List.filled(21, Cause.swimming)
expect stirred_by(Figure { ..sleeper, pace: 0.1, sunk: 0 }).is_empty()
