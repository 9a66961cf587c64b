// Standby always releases the rudder at once.
import ../analyst { field, hold_in, number, play, sailing, say, status }
import ../voyage { Bearing, Event, Events, Sea, rough, watch, waves }

test "standby releases the rudder in the very next step" {
  var client = sailing("START,315 AUTO RUN,60")
  rudder = number(status(edit client), "rudder")
  expect rudder < -2.0

  states = play(edit client, "STANDBY STATUS RUN,5,0.1")
  expect states.all(state => field(state, "mode") == "STANDBY")
  expect number(states[1], "rudder") > rudder + 0.3
  expect number(status(edit client), "rudder") == 0.0
}

// A free rudder trails, and loses a sixth of its angle in each step. `STATE` rounds it to tenths.
test "standby frees the rudder whatever the pilot was doing, and weather doesn't engage it" (
  start: Bearing,
  swells: Sea,
  events: Events,
) {
  var client = sailing("{waves(swells)} START,{start} AUTO")
  for event in rough(events) + [:act(each(:tack, :gybe))] {
    for reply in watch(edit client, event) {
      if hold_in(reply) is some(hold) { _ = say(edit client, "CONFIRM,{hold.number}") }
    }
  }

  var rudder = number(play(edit client, "RUN,1").last() else "", "rudder")
  _ = play(edit client, "STANDBY")
  for event in [Event.dropout(10), :sudden_shift(start), :act(:run(15))] {
    for reply in watch(edit client, event) {
      if not reply.starts_with("STATE") { continue }
      expect field(reply, "mode") == "STANDBY"
      expect number(reply, "rudder").is_near(rudder * 5.0 / 6.0, 0.1)
      rudder = number(reply, "rudder")
    }
  }
}

test "standby is never refused" {
  var client = sailing(each("", "START,0", "DROPOUT,0,10 START,90 AUTO"))
  expect say(edit client, each("STANDBY", "STANDBY,", "STANDBY,NOW")) == "OK"
}
