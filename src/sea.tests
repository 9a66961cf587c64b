import vectors { vec2 }

const swell: Wave = Wave { height: 1.5, period: 6.0, from: 0.0 }

fn at(time: Duration, heading: F64, north: F64 = 0.0) -> Rocking {
  rocking([swell], time, vec2(north, 0.0), heading)
}

test "a head sea pitches the boat, a beam sea rolls her, and one on the bow twists her" {
  expect at(1.5s, 0.0).pitch > 4.0 and at(1.5s, 0.0).roll == 0.0 and at(0s, 0.0).yaw == 0.0
  expect at(1.5s, 90.0).roll > 4.0 and at(1.5s, 90.0).pitch.abs() < 1e-9
  expect at(0s, 315.0).yaw > 3.0
}

test "sailing toward the waves meets them sooner" {
  expect at(0s, 0.0, north: swell.length() / 4.0).pitch.is_near(at(1.5s, 0.0).pitch, 1e-9)
}

expect not swell.would_break()
expect Wave { ..swell, period: 2.0 }.would_break()
