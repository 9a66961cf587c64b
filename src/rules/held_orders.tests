// An order that might gybe her is held, until it's confirmed or dropped.
import ../analyst { field, outcome, play, report, sailing, say, shows, status }

test "a gybe is held until it's confirmed" {
  (order, expected) = each(
    ("HEADING,220", "gybe 220"),
    ("TURN,180", "gybe 320"),
    ("GYBE", "gybe 220"),
    ("ANGLE,150", "gybe 210"),
    ("HEADING,181", "gybe 190"),
  )
  var client = sailing("START,140 AUTO RUN,10")
  expect say(edit client, order) == "HELD,1,GYBE"

  var unconfirmed = copy client
  expect outcome(edit unconfirmed) == "140"

  _ = play(edit client, "RUN,29.9 CONFIRM,1")
  expect outcome(edit client) == expected
}

test "turns that add up to a full circle are held as a gybe, and then sailed" {
  var client = sailing("START,140 {each("AUTO", "VANE")}")
  expect say(edit client, "TURN,180") == "HELD,1,GYBE"
  _ = play(edit client, "CONFIRM,1")
  expect say(edit client, "TURN,180") == "HELD,2,GYBE"
  _ = play(edit client, "CONFIRM,2")
  expect outcome(edit client) == "gybe tack 140"
}

test "a gybe is held even while a gust has the wind too far forward for it" {
  var client = sailing("WIND,0,14 GUST,100,10,0,-30 START,190 ANGLE,170 RUN,104")
  expect say(edit client, each("GYBE", "ANGLE,-170", "TURN,-20")) == "HELD,1,GYBE"
  expect shows(status(edit client, "RUN,120"), "tack=STARBOARD target=170.0")
  expect shows(report(edit client), "gybes=0")
}

test "a gybe is held by compass and from standby too, and when it takes no turn" {
  var client = sailing(each("GUST,100,10,0,-30 START,190 AUTO RUN,104", "START,180"))
  expect say(edit client, "GYBE") == "HELD,1,GYBE"
}

test "a target of exactly 180 is a gybe, and is sailed at 170 on the new side" {
  var client = sailing("START,210 ANGLE,150 RUN,30")
  expect say(edit client, "ANGLE,180") == "HELD,1,GYBE"
  end = status(edit client, "CONFIRM,1 RUN,120")
  expect shows(end, "tack=PORT target=-180.0 wind_angle=-169.9 alarm=GYBE_RISK")
  expect shows(report(edit client), "gybes=1 accidental_gybes=0")
}

test "without the wind, any turn has to be confirmed" {
  var client = sailing("DROPOUT,0,1000 START,90 AUTO")
  expect say(edit client, "TURN,-5") == "HELD,1,NO_WIND"
  _ = play(edit client, "CONFIRM,1")
  expect outcome(edit client) == "85"
}

test "a held order doesn't engage a pilot in standby" {
  var client = sailing("START,140")
  expect say(edit client, "HEADING,220") == "HELD,1,GYBE"
  expect field(status(edit client), "mode") == "STANDBY"
}

test "a confirmation is refused once the order is no longer the one in hand" {
  var client = sailing("START,140 AUTO")
  expect say(edit client, "HEADING,220") == "HELD,1,GYBE"
  between = each("RUN,30", "STANDBY", "AUTO", "TURN,170", "CONFIRM,1", "DROPOUT,0,9 RUN,3")
  for fields in between.words() { _ = say(edit client, fields) }

  before = copy client
  expect say(edit client, "CONFIRM,1") == "ERROR,NOTHING_TO_CONFIRM"
  expect client == before
}

test "a held order is dropped when the boom swings" {
  var client = sailing("START,315 ANGLE,45 RUN,30 TACK RUN,2")
  expect say(edit client, "GYBE") == "HELD,1,GYBE"
  _ = play(edit client, "RUN,8")
  expect say(edit client, "CONFIRM,1") == "ERROR,NOTHING_TO_CONFIRM"
  expect shows(status(edit client, "RUN,60"), "target=-45.0")
  expect shows(report(edit client), "tacks=1 gybes=0")
}

test "a held order is dropped when the wind is found" {
  var client = sailing("DROPOUT,0,10 START,270 AUTO RUN,5")
  expect say(edit client, "TURN,10") == "HELD,1,NO_WIND"
  _ = play(edit client, "RUN,5")
  expect say(edit client, "CONFIRM,1") == "ERROR,NOTHING_TO_CONFIRM"
  expect shows(status(edit client), "target=270.0")
}
