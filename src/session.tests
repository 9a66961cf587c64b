import ./analyst { field, number, play, sailing, say, send_line, status }
import ./tuning { Setting }
import ./replay { Replay }
import ./voyage { Bearing, Events, Percent, carry_on, changeable, repeatable }

test "a row of boat speeds is checked as it comes in" {
  var client = Session.new()
  expect say(edit client, "POLAR,10,45,6,90,7.5") == "OK"

  before = copy client
  row = each(
    "",
    ",10",
    ",10,45",
    ",0,45,6",
    ",10,181,6",
    ",10,45,-1",
    ",10,45,nan",
    ",10,90,6,45,6",
  )
  expect say(edit client, "POLAR{row}") == "ERROR,BAD_FIELD"
  expect client == before
}

test "a sentence that isn't one of the pilot's is refused" {
  var client = Session.new()
  expect say(edit client, each("", "polar,10,45,6", "REEF")) == "ERROR,UNKNOWN_COMMAND"
  expect send_line(edit client, each("$*00", "$A*41")) == ["ERROR,UNKNOWN_COMMAND"]
}

test "weather is checked as it comes in" {
  var client = Session.new()
  fields = each(
    "WIND,361,10",
    "WIND,0,-1",
    "WIND,0",
    "GUST,0,0,5,0",
    "GUST,-1,10,5,0",
    "GUST,0.05,10,5,0",
    "GUST,900000000000000000,10,5,0",
    "SHIFT,0,10,5,181",
    "WAVE,1,1,0",
    "WAVE,5,3,0",
    "CLEAR,1",
  )
  expect say(edit client, fields) == "ERROR,BAD_FIELD"
  expect client == Session.new()
}

test "a full table of gusts can be cleared" {
  var client = Session.new()
  for start in 0..1000 { expect say(edit client, "GUST,{start},10,5,0") == "OK" }
  expect say(edit client, "SHIFT,0,10,5,0") == "ERROR,TABLE_FULL"
  expect say(edit client, "CLEAR") == "OK"
  expect client == Session.new()
}

test "a trial needs a table of speeds, and a run needs a trial" {
  var client = Session.new()
  expect say(edit client, "START,90") == "ERROR,NO_POLAR"
  expect say(edit client, each("RUN,10", "STATUS", "REPORT", "MARK", "AUTO", "CONFIRM,1"))
    == "ERROR,NOT_STARTED"
}

test "the boat starts at the speed that her table gives" {
  var client = sailing("START,90")
  state = status(edit client)
  expect field(state, "speed") == "8.20"
  expect field(state, "wind_angle") == "-90.0"
  expect field(state, "tack") == "PORT"
}

test "a run reports at each interval and at its end" {
  var client = sailing("START,90 RUN,0.1")
  expect play(edit client, "RUN,25,10").map(state => number(state, "time")) == [10.1, 20.1, 25.1]
  expect say(edit client, each("RUN", "RUN,0", "RUN,3600.1", "RUN,10,0")) == "ERROR,BAD_FIELD"
}

test "a replay with nothing swept ends just as the trial did" (
  start: Bearing,
  earlier: Events,
  events: Events,
) {
  var client = sailing("{changeable} START,0")
  _ = carry_on(edit client, repeatable(earlier))
  _ = play(edit client, "START,{start}")
  _ = carry_on(edit client, each([], [:act(:gybe), :confirm]) + repeatable(events))
  outing = client.trial else panic("the trial has started")

  original = client.original()
  var again = Replay.new(original, [])
  while not again.advance(original, 7) {}
  expect again.outing == outing
}

test "any fields get an answer" (verb: Percent, fields: List<Text>) {
  verbs =
    "POLAR WIND GUST SHIFT WAVE DROPOUT SET START HEADING ANGLE TURN CONFIRM SWEEP".words().list()
  var client = sailing("START,90")
  reply = say(edit client, "{verbs[verb % verbs.size]},{fields.join(",")}")
  expect reply == "OK" or reply.starts_with("ERROR,") or reply.starts_with("HELD,")
  _ = play(edit client, "RUN,1")
}

test "the wildest weather, boat and settings still give numbers" {
  var client = sailing("POLAR,0.1,0,60 POLAR,100,0,60,180,{each(0, 60)} WIND,0,100")
  is_high = each(false, true)
  for setting in Setting.all {
    value = if is_high { setting.high } else { setting.low }
    _ = play(edit client, "SET,{setting.name.upper_ascii()},{value}")
  }

  for count in 0..16 {
    _ = play(edit client, "WAVE,30,12,{count * 20} WAVE,0.89,2,30 GUST,{count * 5},0.2,100,180")
  }

  for state in play(edit client, "START,45 VANE RUN,600,10") {
    if state.starts_with("ALARM") { continue }
    expect 0.0 <= number(state, "heading") < 360.0
    expect 0.0 <= number(state, "speed") <= 60.0
    expect number(state, "rudder").abs() <= 30.0
  }
}
