test "a figure stays with its hippo, and faces the way that it's walking" {
  var wetland = Wetland(1), figures = List<Figure>(), forward: F32 = 0, in_all: F32 = 0
  follow(edit figures, wetland, 0)
  for _ in 0..2400 {
    before = copy figures
    wetland.tick()
    follow(edit figures, wetland, 1)
    for i, figure in figures {
      expect (figure.at() - position_of(wetland.hippos[i])).length() < 3.5
      stride = figure.anchor - before[i].anchor
      forward += stride.dot(direction(figure.angle))
      in_all += stride.length()
    }
  }

  expect forward > 0.8 * in_all
}
