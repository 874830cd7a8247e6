expect Calendar { tick: 799 }.night_left() == 0
expect Calendar { tick: 800 }.night_left() == 1600
expect Calendar { tick: 2399 }.night_left() == 1

test "the seasons come round in order, three days each" {
  seasons = [0, 2, 3, 6, 11, 12].map(day => Calendar { day }.season())
  expect seasons == [:rains, :rains, :flood, :ebb, :dry, :rains]
  expect Calendar { day: 11 }.year() == 0 and Calendar { day: 12 }.year() == 1
}

test "the water creeps by day, and holds still from dusk to sunrise" {
  var now = Calendar {}
  while now.year() == 0 {
    (level, was_night) = (now.water_level(), now.is_night())
    now.advance()
    expect (now.water_level() - level).abs() <= (if was_night { 0 } else { 1 })
  }
}

expect Calendar { day: 4 }.water_level() > 100 and Calendar { day: 10 }.water_level() < -100
