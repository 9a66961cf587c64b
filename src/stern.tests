expect sail_angle(-177, :starboard) == 183
expect sail_angle(-177, :port) == -177
expect sail_angle(-3, :starboard) == -3

expect is_gybe(150, -30) and is_gybe(-150, 30) and not is_gybe(150, -29.99)

test "a turn stops ten degrees short of dead downwind" {
  expect safe_turn(150, -15, false) == -15
  expect safe_turn(150, -60, false) == -20
  expect safe_turn(150, 340, false) == 320
  expect safe_turn(-183, 0, false) == -13
}

test "a gybe goes far enough to swing the boom" {
  expect safe_turn(150, -60, true) == -60
  expect safe_turn(150, -31, true) == -40
  expect safe_turn(-150, 30, true) == 40
}

test "the rudder is overruled only near a gybe" {
  expect safe_rudder(160, :starboard, -10, -20) == -20
  expect safe_rudder(173, :starboard, 0, -20) == -6
  expect safe_rudder(160, :starboard, -20, -20) == 15
  expect safe_rudder(-178, :port, -20, 5) == -9
  expect safe_rudder(-178, :port, 0, -25) == -25
}
