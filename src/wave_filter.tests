import ./analyst { field, number, play, sailing, status }

const regular_sea = "WAVE,1.5,6,0"
const confused_sea = "WAVE,1.5,7,0 WAVE,0.8,5,15 WAVE,0.4,3.5,340"

// Returns the report on five minutes of sailing, after two in which to learn.
fn report(sea: Str, filter: Str, heading: Int) -> Text {
  var client = sailing("{sea} SET,WAVE_FILTER,{filter} START,{heading} VANE RUN,120 MARK RUN,300")
  play(edit client, "REPORT")[0]
}

test "the pilot learns how often the boat meets the waves" {
  // Waves of 6 s travel at 18.2 knots. The boat makes 4.8 toward them, or 6.15 away from them.
  (heading, period) = each((315, 6.0 * 18.2 / (18.2 + 4.8)), (210, 6.0 * 18.2 / (18.2 - 6.15)))
  var client = sailing("{regular_sea} START,{heading} AUTO RUN,120")
  expect number(status(edit client), "wave_period").is_near(period, 0.3)
}

test "a flat sea has no period" {
  var client = sailing("GUST,0,10,10,10 START,315 AUTO TACK RUN,30")
  expect field(status(edit client), "wave_period") == ""
}

test "ignoring the waves saves rudder and battery, and holds the course about as well" {
  (sea, saving) = each((regular_sea, 8.0), (confused_sea, 2.0))
  heading = each(315, 290, 235, 210)
  on = report(sea, "ON", heading)
  off = report(sea, "OFF", heading)
  expect number(on, "rudder_travel") < number(off, "rudder_travel") / saving
  expect number(on, "battery_wh") < number(off, "battery_wh")
  expect number(on, "course_error") < number(off, "course_error") + 0.6
}

test "a real shift is followed in a seaway" {
  shift = each(-10.0, 10.0)
  var client = sailing("{confused_sea} SHIFT,120,5,0,{shift} START,310 AUTO ANGLE,50 RUN,160")
  headings = play(edit client, "RUN,30,0.1").map(state => number(state, "heading"))
  expect (headings.sum() / F64(headings.size)).is_near(310.0 + shift, 1.0)
}

test "a boat that keeps pace with the waves doesn't start to weave" {
  (weather, angle) = each(
    ("WIND,63,25 WAVE,0.49,4,122 SHIFT,120,12,0,-7 START,297", 126),
    ("WIND,0,29 WAVE,0.61,3.5,55 START,236", 124),
    ("WIND,0,27 WAVE,0.4,3.5,48 START,234", 126),
  )
  var client = sailing("{weather} ANGLE,{angle} RUN,180 MARK RUN,300")
  expect number(play(edit client, "REPORT")[0], "course_error") < 2.5
}
