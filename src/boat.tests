import ./polar { Point, Row }

const northerly: Wind = Wind { from: 0.0, speed: 12.0 }

fn speeds() -> Polar {
  var table_of_speeds = Polar.new()
  points: List<Point> = [Point { angle: 45.0, speed: 6.0 }, Point { angle: 150.0, speed: 8.0 }]
  _ = table_of_speeds.put(Row.of(12.0, points) else panic("the angles rise"))
  table_of_speeds
}

fn Boat.sail(edit self, steps: Int, drive: F64?) {
  for _ in 0..steps { @step(drive, speeds(), northerly, [], 0s) }
}

test "a boat heels away from the wind, and rounds up if nobody steers" {
  var yacht = Boat.new(300.0, speeds(), northerly)
  expect yacht.tack == :starboard and yacht.heel < -10.0
  yacht.sail(150, none)
  expect 0.0 < yacht.wind_angle(northerly) < 45.0
}

test "the rudder takes time to move, and turns the boat its own way" {
  var yacht = Boat.new(180.0, speeds(), northerly)
  yacht.sail(5, 20.0)
  expect yacht.rudder == 5.0
  yacht.sail(30, 20.0)
  expect 190.0 < yacht.heading() < 220.0
}

test "the boom stays put until the wind is five degrees round the stern" {
  var yacht = Boat.new(170.0, speeds(), northerly)
  while yacht.heading() < 185.0 {
    expect yacht.tack == :port
    yacht.sail(1, 5.0)
  }

  expect yacht.tack == :starboard
}

test "a boat that has stopped head to wind falls off and gathers way" {
  var yacht = Boat.new(0.0, speeds(), northerly)
  yacht.sail(400, -5.0)
  expect yacht.speed > 3.0
}

test "waves swing the bow to and fro" {
  var yacht = Boat.new(315.0, speeds(), northerly), yaws = List<F64>()
  waves = [Wave { height: 1.5, period: 6.0, from: 0.0 }]
  for count in 1..=100 {
    yacht.step(-3.0, speeds(), northerly, waves, tick.length * count)
    yaws.push(angles.signed(yacht.heading() - yacht.course))
  }

  expect yaws.any(yaw => yaw > 2.5) and yaws.any(yaw => yaw < -2.5)
}
