import ./analyst { field, number, play, sailing, say, send_line, status }

test "a row of boat speeds is checked as it comes in" {
  var client = Session.new()
  expect say(edit client, "POLAR,10,45,6,90,7.5") == "OK"

  before = copy client
  row = each(
    "",
    ",10",
    ",10,45",
    ",0,45,6",
    ",10,181,6",
    ",10,45,-1",
    ",10,45,nan",
    ",10,90,6,45,6",
  )
  expect say(edit client, "POLAR{row}") == "ERROR,BAD_FIELD"
  expect client == before
}

test "a sentence that isn't one of the pilot's is refused" {
  var client = Session.new()
  expect say(edit client, each("", "polar,10,45,6", "REEF")) == "ERROR,UNKNOWN_COMMAND"
  expect send_line(edit client, each("$*00", "$A*41")) == ["ERROR,UNKNOWN_COMMAND"]
}

test "weather is checked as it comes in" {
  var client = Session.new()
  fields = each(
    "WIND,361,10",
    "WIND,0,-1",
    "WIND,0",
    "GUST,0,0,5,0",
    "GUST,-1,10,5,0",
    "GUST,0.05,10,5,0",
    "GUST,900000000000000000,10,5,0",
    "SHIFT,0,10,5,181",
    "WAVE,1,1,0",
    "WAVE,5,3,0",
    "CLEAR,1",
  )
  expect say(edit client, fields) == "ERROR,BAD_FIELD"
  expect client == Session.new()
}

test "a full table of gusts can be cleared" {
  var client = Session.new()
  for start in 0..1000 { expect say(edit client, "GUST,{start},10,5,0") == "OK" }
  expect say(edit client, "SHIFT,0,10,5,0") == "ERROR,TABLE_FULL"
  expect say(edit client, "CLEAR") == "OK"
  expect client == Session.new()
}

test "a trial needs a table of speeds, and a run needs a trial" {
  var client = Session.new()
  expect say(edit client, "START,90") == "ERROR,NO_POLAR"
  expect say(edit client, each("RUN,10", "STATUS")) == "ERROR,NOT_STARTED"
}

test "the boat starts at the speed that her table gives" {
  var client = sailing("START,90")
  state = status(edit client)
  expect field(state, "speed") == "8.20"
  expect field(state, "wind_angle") == "-90.0"
  expect field(state, "tack") == "PORT"
}

test "a run reports at each interval and at its end" {
  var client = sailing("START,90 RUN,0.1")
  expect play(edit client, "RUN,25,10").map(state => number(state, "time")) == [10.1, 20.1, 25.1]
  expect say(edit client, each("RUN", "RUN,0", "RUN,3600.1", "RUN,10,0")) == "ERROR,BAD_FIELD"
}

test "how a run is divided makes no difference" {
  var whole = sailing("GUST,5,20,6,10 START,90 RUN,60")
  var pieces = sailing("GUST,5,20,6,10 START,90 RUN,0.1 RUN,30,1 STATUS RUN,29.9")
  expect whole == pieces
}
