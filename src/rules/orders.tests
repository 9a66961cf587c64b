// Each steering order sets the course that README.md says, within the limits that it gives.
import ../analyst { is_heading, outcome, play, report, sailing, say, shows, status }

test "the pilot holds a compass heading through a gust, and trims out the weather helm" {
  heading = each(0, 45, 90, 160, 250)
  var client = sailing("WIND,300,12 GUST,60,20,8,0 START,{heading} AUTO")
  for state in play(edit client, "RUN,180,1") { expect is_heading(state, F64(heading), 4.0) }
  expect is_heading(status(edit client), F64(heading), 0.5)
}

test "steering by the wind follows a shift, and steering by compass doesn't" {
  (order, expected) = each(("VANE", "330"), ("AUTO", "310"))
  var client = sailing("SHIFT,0,20,0,20 START,310 {order}")
  expect outcome(edit client) == expected
}

test "a turn that keeps the stern off the wind needs no confirmation" {
  (script, expected) = each(
    ("START,315 HEADING,200", "200"),
    ("START,315 HEADING,45", "tack 45"),
    ("START,90 AUTO TURN,10 TURN,10 TURN,10", "120"),
    ("START,90 TURN,-180", "tack 270"),
    ("START,150 TURN,-150 TURN,-150", "tack 210"),
    ("START,150 HEADING,179", "170"),
    ("START,315 ANGLE,120", "240"),
    ("START,315 VANE TACK", "tack 45"),
    ("START,315 AUTO TURN,-15 TACK TACK", "tack 60"),
    ("START,140 VANE TACK", "tack 220"),
  )
  var client = sailing(script)
  expect outcome(edit client) == expected
}

test "while the course is cut short, GYBE changes the wind angle for good, and ANGLE doesn't" {
  (order, target) = each(("GYBE", "-158.5"), ("ANGLE,-165", "-165.0"))
  var client = sailing("WIND,0,14 GUST,100,30,0,25 START,195 ANGLE,165 RUN,112")
  expect shows(status(edit client), "alarm=GYBE_RISK")
  expect say(edit client, order) == "HELD,1,GYBE"
  expect shows(status(edit client, "CONFIRM,1 RUN,600"), "tack=PORT target={target}")
}

test "an accidental gybe just after a tack leaves her at 170 degrees until the next order" {
  var client = sailing("WIND,0,14 START,210 ANGLE,150 RUN,60")
  expect say(edit client, "ANGLE,-110") == "HELD,1,GYBE"
  end = status(edit client, "CONFIRM,1 RUN,5 TACK RUN,600")
  expect shows(end, "target=-110.0 wind_angle=-170.0 alarm=GYBE_RISK")
  expect shows(report(edit client), "accidental_gybes=1")
  expect shows(status(edit client, "ANGLE,-110 RUN,120"), "wind_angle=-110.0 alarm=NONE")
}

test "by compass, a tack keeps the error of the damped wind" {
  var client = sailing("WIND,0,14 SHIFT,300,30,0,25 SET,WIND_DAMPING,120 START,318 AUTO RUN,330")
  expect shows(status(edit client), "wind_angle=67.7")
  expect shows(status(edit client, "TACK RUN,600"), "target=47.8 wind_angle=-22.8 alarm=NONE")
}
