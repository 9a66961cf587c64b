fn row(wind: F64, close_hauled: F64, broad: F64) -> Row {
  points: List<Point> = [
    Point { angle: 40.0, speed: close_hauled },
    Point { angle: 140.0, speed: broad },
  ]
  Row.of(wind, points) else panic("the angles rise")
}

fn sample() -> Polar {
  var polar = Polar.new()
  _ = polar.put(row(20.0, 7.0, 12.0))
  _ = polar.put(row(10.0, 5.0, 8.0))
  polar
}

test "speeds are interpolated by angle and by wind, alike on both tacks" {
  expect sample().speed(10.0, 40.0) == 5.0
  expect sample().speed(10.0, -90.0) == 6.5
  expect sample().speed(15.0, 90.0) == 8.0
}

test "speeds beyond the table's edges" {
  expect sample().speed(0.0, 90.0) == 0.0
  expect sample().speed(5.0, 140.0) == 4.0
  expect sample().speed(60.0, 180.0) == 12.0
  expect sample().speed(10.0, 30.0) == 2.5
  expect sample().speed(10.0, 19.0) == 0.0
}

test "a full table still lets a row be replaced" {
  var polar = Polar.new()
  for wind in 1..=max_rows { expect polar.put(row(F64(wind), 1.0, 1.0)) }
  expect not polar.put(row(0.5, 1.0, 1.0))
  expect polar.put(row(10.0, 5.0, 8.0))
  expect polar.speed(10.0, 40.0) == 5.0
}
