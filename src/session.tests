fn framed(fields: Str) -> Text { sentence.write(fields).trim_suffix("\r\n") }

fn Session.say(edit self, fields: Str) -> Text { @handle(framed(fields)) }

test "a row of boat speeds is checked as it comes in" {
  var client = Session.new()
  expect client.say("POLAR,10,45,6,90,7.5") == "OK"

  before = copy client
  row = each(
    "",
    ",10",
    ",10,45",
    ",0,45,6",
    ",10,181,6",
    ",10,45,-1",
    ",10,45,nan",
    ",10,90,6,45,6",
  )
  expect client.say("POLAR{row}") == "ERROR,BAD_FIELD"
  expect client == before
}

test "a sentence that isn't one of the pilot's is refused" {
  var client = Session.new()
  expect client.say(each("", "polar,10,45,6", "REEF")) == "ERROR,UNKNOWN_COMMAND"
  expect client.handle(each("$*00", "$A*41")) == "ERROR,UNKNOWN_COMMAND"
}

test "weather is checked as it comes in" {
  var client = Session.new()
  fields = each(
    "WIND,361,10",
    "WIND,0,-1",
    "WIND,0",
    "GUST,0,0,5,0",
    "GUST,-1,10,5,0",
    "GUST,0.05,10,5,0",
    "GUST,900000000000000000,10,5,0",
    "SHIFT,0,10,5,181",
    "CLEAR,1",
  )
  expect client.say(fields) == "ERROR,BAD_FIELD"
  expect client == Session.new()
}

test "a full table of gusts can be cleared" {
  var client = Session.new()
  for start in 0..1000 { expect client.say("GUST,{start},10,5,0") == "OK" }
  expect client.say("SHIFT,0,10,5,0") == "ERROR,TABLE_FULL"
  expect client.say("CLEAR") == "OK"
  expect client == Session.new()
}
