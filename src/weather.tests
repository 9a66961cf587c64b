fn breeze_with(shape: Shape, extra_speed: F64, veer: F64) -> Weather {
  var sky = Weather.new()
  sky.set_wind(Wind { from: 350.0, speed: 10.0 })
  period = Period { start: 60s, length: 20s }
  _ = sky.add_change(Change { shape, period, extra_speed, veer })
  sky
}

test "a gust peaks halfway through, and leaves the wind as it was" {
  sky = breeze_with(:gust, 6.0, 20.0)
  expect sky.wind(each(0s, 60s, 80s, 1h)) == Wind { from: 350.0, speed: 10.0 }
  expect sky.wind(70s) == Wind { from: 10.0, speed: 16.0 }
}

test "a shift builds, and stays" {
  sky = breeze_with(:shift, 6.0, -20.0)
  expect sky.wind(70s).from.is_near(340.0, 1e-9)
  expect sky.wind(each(80s, 1h)) == Wind { from: 330.0, speed: 16.0 }
}

expect breeze_with(:gust, -30.0, 0.0).wind(70s).speed == 0.0
