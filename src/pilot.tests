// These tests sail the whole simulation, and look at what a client would see.
import ./analyst { field, hold_in, is_heading, number, play, report, sailing, say, status }
import ./voyage { Bearing, Event, Events, Sea, rough, watch, waves }

test "the pilot holds a compass heading through a gust, and trims out the weather helm" {
  heading = each(0, 45, 90, 160, 250)
  var client = sailing("WIND,300,12 GUST,60,20,8,0 START,{heading} AUTO")
  for state in play(edit client, "RUN,180,1") { expect is_heading(state, F64(heading), 4.0) }
  expect is_heading(status(edit client), F64(heading), 0.5)
}

test "standby releases the rudder in the very next step" {
  var client = sailing("START,315 AUTO RUN,60")
  rudder = number(status(edit client), "rudder")
  expect rudder < -2.0

  states = play(edit client, "STANDBY STATUS RUN,5,0.1")
  expect states.all(state => field(state, "mode") == "STANDBY")
  expect number(states[1], "rudder") > rudder + 0.3
  expect number(status(edit client), "rudder") == 0.0
}

// A free rudder trails, and loses a sixth of its angle in each step. `STATE` rounds it to tenths.
test "standby frees the rudder whatever the pilot was doing, and weather doesn't engage it" (
  start: Bearing,
  swells: Sea,
  events: Events,
) {
  var client = sailing("{waves(swells)} START,{start} AUTO")
  for event in rough(events) + [:act(each(:tack, :gybe))] {
    for reply in watch(edit client, event) {
      if hold_in(reply) is some(hold) { _ = say(edit client, "CONFIRM,{hold.number}") }
    }
  }

  var rudder = number(play(edit client, "RUN,1").last() else "", "rudder")
  _ = play(edit client, "STANDBY")
  for event in [Event.dropout(10), :sudden_shift(start), :act(:run(15))] {
    for reply in watch(edit client, event) {
      if not reply.starts_with("STATE") { continue }
      expect field(reply, "mode") == "STANDBY"
      expect number(reply, "rudder").is_near(rudder * 5.0 / 6.0, 0.1)
      rudder = number(reply, "rudder")
    }
  }
}

test "standby is never refused" {
  var client = sailing(each("", "START,0", "DROPOUT,0,10 START,90 AUTO"))
  expect say(edit client, each("STANDBY", "STANDBY,", "STANDBY,NOW")) == "OK"
}

fn stays_on(tack: Str, replies: [Text]) -> Bool {
  replies.all(state => state.starts_with("ALARM") or field(state, "tack") == tack)
}

test "when the wind shifts toward the stern, the pilot leaves its heading rather than gybe" {
  var client = sailing("SHIFT,20,30,0,50 SHIFT,200,30,0,-50 START,200 AUTO")
  replies = play(edit client, "RUN,180,0.5")
  expect stays_on("STARBOARD", replies)
  expect replies.count(line => line.starts_with("ALARM")) == 1
  expect field(status(edit client), "alarm") == "GYBE_RISK"
  expect number(status(edit client), "wind_angle").is_near(170.0, 0.5)

  _ = play(edit client, "RUN,180")
  expect field(status(edit client), "alarm") == "NONE"
  expect is_heading(status(edit client), 200.0, 0.5)
}

test "losing the wind doesn't send the pilot back to a heading that would gybe" {
  var client = sailing("SHIFT,20,30,0,50 DROPOUT,150,1000 START,200 AUTO")
  expect stays_on("STARBOARD", play(edit client, "RUN,300,0.5"))
  expect is_heading(status(edit client), 50.0 + 190.0, 0.5)
}

test "settings that make the boat weave don't overshoot into a gybe" {
  var client = sailing("WIND,0,20 SET,GAIN,10 SET,COUNTER_RUDDER,0 SET,TRIM_TIME,2")
  _ = play(edit client, "SET,RUDDER_LIMIT,30 SET,TURN_RATE,20 START,{each(100, 120, 150)}")
  expect stays_on("PORT", play(edit client, "HEADING,171 RUN,120,0.5"))
}

test "settings that make the boat weave don't overshoot into a gybe in a dropout" {
  (script, tack) = each(
    ("WIND,0,9 SET,GAIN,10 SET,RUDDER_LIMIT,30 DROPOUT,2,99 START,163 TACK", "STARBOARD"),
    ("WIND,0,32 SET,TRIM_TIME,2 DROPOUT,2,99 START,317 HEADING,183", "STARBOARD"),
    ("WIND,0,20 SET,GAIN,10 SET,COUNTER_RUDDER,0 DROPOUT,1,99 START,120 HEADING,171", "PORT"),
  )
  var client = sailing("{script} RUN,90")
  expect field(status(edit client), "alarm") == "NO_WIND"
    and field(status(edit client), "tack") == tack
  expect field(report(edit client), "gybes") == "0"
}

test "a trim that's wound up doesn't push a slow boat into a gybe as the wind shifts" {
  var client = sailing("WIND,0,3 WAVE,1.5,7,0 WAVE,0.6,5,15 SHIFT,19,101,0,-50")
  _ = play(edit client, "SET,GAIN,0.1 SET,TRIM_TIME,2 SET,WIND_DAMPING,600 START,6 ANGLE,-178")
  expect field(report(edit client, "RUN,150"), "gybes") == "0"
}

test "a turn that's confirmed in a dropout doesn't overshoot into a gybe either" {
  var client = sailing("WIND,0,16 SET,GAIN,10 SET,COUNTER_RUDDER,0 SET,RUDDER_LIMIT,29")
  _ = play(edit client, "DROPOUT,2,99 START,38 AUTO RUN,8")
  expect say(edit client, "TURN,120") == "HELD,1,NO_WIND"
  expect field(report(edit client, "CONFIRM,1 RUN,60"), "gybes") == "0"
}
