expect sail_angle(-177, :starboard) == 183
expect sail_angle(-177, :port) == -177
expect sail_angle(-3, :starboard) == -3

test "a turn stops ten degrees short of dead downwind" {
  expect safe_turn(150, -15) == -15
  expect safe_turn(150, -60) == -20
  expect safe_turn(150, 340) == 320
  expect safe_turn(-183, 0) == -13
}

test "the rudder is overruled only near a gybe" {
  expect safe_rudder(160, :starboard, -10, -20) == -20
  expect safe_rudder(160, :starboard, -20, -20) == 15
  expect safe_rudder(-178, :port, -20, 5) == -9
  expect safe_rudder(-178, :port, 0, -25) == -25
}
