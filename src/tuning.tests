import ./analyst { field, number, play, report_on, sailing, say, status }
import ./voyage { gusty }

test "a setting is checked against its range" {
  setting = each(Setting.all)
  var client = sailing("")
  name = setting.name.upper_ascii()
  expect say(edit client, "SET,{name},{each(setting.low, setting.high)}") == "OK"
  expect say(edit client, "SET,{name},{each(setting.low - 0.01, setting.high + 0.01)}")
    == "ERROR,BAD_FIELD"
  expect say(edit client, "SET,SPEED,1") == "ERROR,BAD_FIELD"
}

test "going back to the wind is set only by ON or OFF" {
  var client = sailing("")
  expect say(edit client, "SET,WIND_RESUME,{each("ON", "OFF")}") == "OK"
  expect say(edit client, each("SET,WIND_RESUME,1", "SET,WIND_RESUME", "SET,wind_resume,ON"))
    == "ERROR,BAD_FIELD"
}

test "a number's name may be in either case, but a switch and its value are in capitals" {
  var client = sailing("")
  expect say(edit client, each("SET,gain,2", "SET,Turn_Rate,4")) == "OK"
  expect say(edit client, each("SET,wave_filter,OFF", "SET,WAVE_FILTER,off")) == "ERROR,BAD_FIELD"
}

test "a sweep shows a setting's name in lower case, however I wrote it" {
  var client = sailing("START,270 AUTO RUN,10")
  results = play(edit client, "SWEEP,MOST,vmg,Gain,1,2")
  expect results[..2].map(result => field(result, "gain")) == ["1", "2"]
}

test "a setting changes the rudder's work the way that a sailor would expect" {
  (busy, calm) = each(
    ("GAIN,4", "GAIN,0.5"),
    ("COUNTER_RUDDER,5", "COUNTER_RUDDER,0.5"),
    ("DEADBAND,0", "DEADBAND,5"),
    ("RUDDER_LIMIT,30", "RUDDER_LIMIT,5"),
  )
  trial = "{gusty} START,315 VANE RUN,120"
  expect number(report_on("SET,{busy} {trial}"), "rudder_travel")
    > number(report_on("SET,{calm} {trial}"), "rudder_travel")
}

test "a shorter trim time takes out weather helm sooner" {
  trial = "START,315 AUTO RUN,30 MARK RUN,30"
  expect number(report_on("SET,TRIM_TIME,10 {trial}"), "course_error") < 0.5
  expect number(report_on("SET,TRIM_TIME,600 {trial}"), "course_error") > 2.0
}

// This is in flat water, since a pilot that lags a shift sails slower, and so uses more rudder in
// waves.
test "more wind damping chases a gust less" {
  trial = "GUST,20,20,6,10 START,315 VANE RUN,120"
  chasing = number(report_on("SET,WIND_DAMPING,0 {trial}"), "rudder_travel")
  expect number(report_on("SET,WIND_DAMPING,60 {trial}"), "rudder_travel") < chasing / 1.5
}

test "a turn goes at about the chosen rate" {
  rate = each(2.0, 5.0, 8.0)
  var client = sailing("SET,TURN_RATE,{rate} START,160 AUTO TURN,-120 RUN,5")
  before = number(status(edit client), "heading")
  after = number(play(edit client, "RUN,5")[0], "heading")
  expect ((before - after) / 5.0).is_near(rate, rate / 4.0)
}
