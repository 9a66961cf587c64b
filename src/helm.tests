// These tests sail the whole simulation in a northerly, and look at what a client would see.
import ./analyst { field, number, outcome, play, report, sailing, say, shows, status }
import ./voyage { undamped }

test "a turn that keeps the stern off the wind needs no confirmation" {
  (script, expected) = each(
    ("START,315 HEADING,200", "200"),
    ("START,315 HEADING,45", "tack 45"),
    ("START,90 AUTO TURN,10 TURN,10 TURN,10", "120"),
    ("START,90 TURN,-180", "tack 270"),
    ("START,150 TURN,-150 TURN,-150", "tack 210"),
    ("START,150 HEADING,179", "170"),
    ("START,315 ANGLE,120", "240"),
    ("START,315 VANE TACK", "tack 45"),
    ("START,315 AUTO TURN,-15 TACK TACK", "tack 60"),
    ("START,140 VANE TACK", "tack 220"),
  )
  var client = sailing(script)
  expect outcome(edit client) == expected
}

test "a gybe is held until it's confirmed" {
  (order, expected) = each(
    ("HEADING,220", "gybe 220"),
    ("TURN,180", "gybe 320"),
    ("GYBE", "gybe 220"),
    ("ANGLE,150", "gybe 210"),
    ("HEADING,181", "gybe 190"),
  )
  var client = sailing("START,140 AUTO RUN,10")
  expect say(edit client, order) == "HELD,1,GYBE"

  var unconfirmed = copy client
  expect outcome(edit unconfirmed) == "140"

  _ = play(edit client, "RUN,29.9 CONFIRM,1")
  expect outcome(edit client) == expected
}

test "turns that add up to a full circle are held as a gybe, and then sailed" {
  var client = sailing("START,140 {each("AUTO", "VANE")}")
  expect say(edit client, "TURN,180") == "HELD,1,GYBE"
  _ = play(edit client, "CONFIRM,1")
  expect say(edit client, "TURN,180") == "HELD,2,GYBE"
  _ = play(edit client, "CONFIRM,2")
  expect outcome(edit client) == "gybe tack 140"
}

test "a confirmed gybe is made even if she tacks on the way to it" {
  (script, order, expected) = each(
    ("START,315 AUTO TACK", "TURN,180", "tack gybe 225"),
    ("START,140 AUTO TURN,-180", "TURN,-180", "tack gybe 140"),
    ("START,315 VANE RUN,30 TACK RUN,6", "GYBE", "tack tack gybe 45"),
  )
  var client = sailing(script)
  expect say(edit client, order) == "HELD,1,GYBE"
  _ = play(edit client, "CONFIRM,1")
  expect outcome(edit client) == expected
}

test "a tack from a dead run goes all the way round" {
  var client = sailing("WAVE,1.5,6,40 START,179 RUN,0.5 TACK RUN,120")
  expect shows(report(edit client), "tacks=1 gybes=0")
  expect shows(status(edit client), "tack=STARBOARD")
}

test "a held order doesn't engage a pilot in standby" {
  var client = sailing("START,140")
  expect say(edit client, "HEADING,220") == "HELD,1,GYBE"
  expect field(status(edit client), "mode") == "STANDBY"
}

test "a confirmation is refused once the order is no longer the one in hand" {
  var client = sailing("START,140 AUTO")
  expect say(edit client, "HEADING,220") == "HELD,1,GYBE"
  between = each("RUN,30", "STANDBY", "AUTO", "TURN,170", "CONFIRM,1", "DROPOUT,0,9 RUN,3")
  for fields in between.words() { _ = say(edit client, fields) }

  before = copy client
  expect say(edit client, "CONFIRM,1") == "ERROR,NOTHING_TO_CONFIRM"
  expect client == before
}

test "a confirmation covers one gybe, and not one that a later shift would bring" {
  var client = sailing("SHIFT,130,40,0,60 START,140 AUTO")
  expect say(edit client, "HEADING,220") == "HELD,1,GYBE"
  _ = play(edit client, "CONFIRM,1")
  expect outcome(edit client) == "gybe 220"
  expect outcome(edit client) == "250"
}

test "a turn that a shift makes into a gybe stops short" {
  var client = sailing("SHIFT,0,5,0,-40 START,60 HEADING,165")
  expect outcome(edit client) == "130"
  expect field(status(edit client), "alarm") == "GYBE_RISK"
}

test "without the wind, any turn has to be confirmed" {
  var client = sailing("DROPOUT,0,1000 START,90 AUTO")
  expect say(edit client, "TURN,-5") == "HELD,1,NO_WIND"
  _ = play(edit client, "CONFIRM,1")
  expect outcome(edit client) == "85"
}

test "a confirmed gybe is finished through a dropout" {
  var client = sailing("DROPOUT,0.1,{each(3, 1000)} START,140 AUTO")
  expect say(edit client, "HEADING,220") == "HELD,1,GYBE"
  _ = play(edit client, "CONFIRM,1")
  expect outcome(edit client) == "gybe 220"
}

test "a gybe from close-hauled goes the long way round" {
  var client = sailing("START,315 VANE")
  expect say(edit client, "GYBE") == "HELD,1,GYBE"
  _ = play(edit client, "CONFIRM,1")
  expect outcome(edit client) == "gybe 45"
  expect field(status(edit client), "target") == "-45.0"
}

test "steering by the wind follows a shift, and steering by compass doesn't" {
  (order, expected) = each(("VANE", "330"), ("AUTO", "310"))
  var client = sailing("SHIFT,0,20,0,20 START,310 {order}")
  expect outcome(edit client) == expected
}

test "a sudden shift that leaves the boat by the lee is steered out of, without a gybe" {
  var client = sailing("START,195 AUTO RUN,10 WIND,18,12")
  expect outcome(edit client) == "208"
}

test "after an accidental gybe, the pilot doesn't gybe back" {
  var client = sailing("START,195 VANE RUN,10 WIND,45,12")
  expect outcome(edit client) == "gybe 215"
  expect field(status(edit client), "alarm") == "GYBE_RISK"
}

test "a pilot that never had the wind doesn't weave back across it after a gybe" {
  var client = sailing("WIND,0,30 SET,TURN_RATE,16 SET,GAIN,3 DROPOUT,0,1000 START,110 AUTO RUN,10")
  expect say(edit client, "TURN,150") == "HELD,1,NO_WIND"
  _ = play(edit client, "CONFIRM,1")
  while number(status(edit client), "heading") < 175.0 { _ = play(edit client, "RUN,0.1") }
  _ = play(edit client, "AUTO")
  expect outcome(edit client).starts_with("gybe 19")
}

test "after an accidental gybe in a dropout, the pilot doesn't gybe back" {
  var client = sailing("DROPOUT,{each(0, 1)},1000 START,120 AUTO RUN,10")
  expect say(edit client, "HEADING,260") == "HELD,1,NO_WIND"

  // This calls the gybe off too late to stop the boom.
  _ = play(edit client, "CONFIRM,1 RUN,8.2 AUTO")
  expect outcome(edit client).starts_with("gybe 19")
  expect shows(status(edit client), "mode=COMPASS alarm=NO_WIND tack=STARBOARD")
}

test "an undamped tack is made by the bow" {
  var client = sailing("WAVE,1,3,0 {undamped} START,240 ANGLE,120 RUN,129")
  expect shows(status(edit client, "TACK RUN,600"), "tack=PORT target=-120.0")
  expect shows(report(edit client), "tacks=1 gybes=0")
}

test "an undamped tack isn't held as a gybe" {
  var client = sailing("WIND,0,8 WAVE,1,3,345 {undamped} START,315 ANGLE,45 RUN,123")
  expect say(edit client, each("TACK", "ANGLE,-45", "TURN,90")) == "OK"
  expect shows(status(edit client), "target=-45.0")
}

test "a tack by compass is made, though the damped wind would leave her short or gybe her" {
  script = each(
    "WAVE,1,3,0 {undamped} START,300 AUTO RUN,100.5",
    "SET,WIND_DAMPING,600 SHIFT,600,20,0,70 START,300 AUTO RUN,620",
    "SET,WIND_DAMPING,600 SHIFT,600,20,0,-30 START,190 AUTO RUN,620",
  )
  var client = sailing(script)
  expect shows(status(edit client, "TACK RUN,90"), "tack=PORT alarm=NONE")
  expect shows(report(edit client), "tacks=1 gybes=0")
}

test "a gybe is held even while a gust has the wind too far forward for it" {
  var client = sailing("WIND,0,14 GUST,100,10,0,-30 START,190 ANGLE,170 RUN,104")
  expect say(edit client, each("GYBE", "ANGLE,-170", "TURN,-20")) == "HELD,1,GYBE"
  expect shows(status(edit client, "RUN,120"), "tack=STARBOARD target=170.0")
  expect shows(report(edit client), "gybes=0")
}

test "a gybe is held by compass and from standby too, and when it takes no turn" {
  var client = sailing(each("GUST,100,10,0,-30 START,190 AUTO RUN,104", "START,180"))
  expect say(edit client, "GYBE") == "HELD,1,GYBE"
}

test "a confirmed gybe is made through a gust or waves, and is no accident" {
  (script, seconds, target) = each(
    ("WIND,0,14 GUST,100,20,0,-25 START,190 ANGLE,170 RUN,99", 600, "-170.0"),
    ("WIND,0,14 GUST,100,10,6,-30 START,195 ANGLE,168 RUN,101", 60, "-168.0"),
    ("WIND,0,6 WAVE,2,6,330 {undamped} START,210 ANGLE,150 RUN,105.4", 600, "-150.0"),
  )
  var client = sailing(script)
  expect say(edit client, "GYBE") == "HELD,1,GYBE"
  end = status(edit client, "CONFIRM,1 RUN,{seconds}")
  expect shows(end, "tack=PORT target={target}")
  expect shows(report(edit client), "gybes=1 accidental_gybes=0")
}

test "a gybe that's confirmed after a shift is made in every replay, whatever its damping" {
  var client =
    sailing("WIND,0,14 SHIFT,300,60,0,-35 SET,WIND_DAMPING,60 START,200 ANGLE,160 RUN,360")
  expect say(edit client, "GYBE") == "HELD,1,GYBE"
  end = status(edit client, "CONFIRM,1 RUN,600")
  expect shows(end, "tack=PORT alarm=NONE") and number(end, "wind_angle").is_near(-160.0, 1.0)

  results = play(edit client, "SWEEP,LEAST,rudder_travel,WIND_DAMPING,8,60")
  expect results[..2].all(result => shows(result, "gybes=1 accidental_gybes=0 mishaps=0"))
}

// For a moment she's past that angle, and has to go on for the boom to swing.
test "a confirmed gybe to near dead downwind is no accident, whenever the wind is lost" {
  var client = sailing("DROPOUT,{each(1..10)},1000 SET,TURN_RATE,4 START,170 VANE")
  expect say(edit client, "ANGLE,178") == "HELD,1,GYBE"
  expect shows(report(edit client, "CONFIRM,1 RUN,40"), "gybes=1 accidental_gybes=0")
}

test "by compass, a confirmed gybe outlasts a gust that passes before she's on her heading" {
  var client = sailing("WAVE,0.5,7,20 GUST,15,10,6,-20 {each("", "DROPOUT,15,3")}")
  _ = play(edit client, "START,270 AUTO RUN,14")
  expect say(edit client, "HEADING,169") == "HELD,1,GYBE"
  expect shows(status(edit client, "CONFIRM,1 RUN,120"), "tack=PORT")
  expect shows(report(edit client), "gybes=1 accidental_gybes=0")
}

test "by compass, a confirmed gybe is made though the damped wind would leave her short" {
  var client = sailing("SET,WIND_DAMPING,600 SHIFT,600,20,0,-35 START,200 AUTO RUN,620")
  expect say(edit client, "GYBE") == "HELD,1,GYBE"
  expect shows(status(edit client, "CONFIRM,1 RUN,60"), "tack=PORT")
  expect shows(report(edit client), "gybes=1 accidental_gybes=0")
}

test "by compass, a confirmation ends once she's on her heading" {
  var client = sailing("GUST,0,120,0,-60 SET,TURN_RATE,2 START,240 AUTO")
  expect say(edit client, "HEADING,165") == "HELD,1,GYBE"
  expect shows(status(edit client, "CONFIRM,1 RUN,200"), "tack=STARBOARD alarm=GYBE_RISK")
  expect shows(report(edit client), "gybes=0")
}

test "a turn that was confirmed for want of the wind doesn't cover a gybe once the wind is back" {
  var client = sailing("DROPOUT,0,5 SHIFT,60,60,0,-20 START,140 AUTO")
  expect say(edit client, "HEADING,175") == "HELD,1,NO_WIND"
  expect shows(status(edit client, "CONFIRM,1 RUN,200"), "tack=PORT alarm=GYBE_RISK")
  expect shows(report(edit client), "gybes=0")
}

test "a held order is dropped when the boom swings" {
  var client = sailing("START,315 ANGLE,45 RUN,30 TACK RUN,2")
  expect say(edit client, "GYBE") == "HELD,1,GYBE"
  _ = play(edit client, "RUN,8")
  expect say(edit client, "CONFIRM,1") == "ERROR,NOTHING_TO_CONFIRM"
  expect shows(status(edit client, "RUN,60"), "target=-45.0")
  expect shows(report(edit client), "tacks=1 gybes=0")
}

test "a held order is dropped when the wind is found" {
  var client = sailing("DROPOUT,0,10 START,270 AUTO RUN,5")
  expect say(edit client, "TURN,10") == "HELD,1,NO_WIND"
  _ = play(edit client, "RUN,5")
  expect say(edit client, "CONFIRM,1") == "ERROR,NOTHING_TO_CONFIRM"
  expect shows(status(edit client), "target=270.0")
}

test "a target of exactly 180 is a gybe, and is sailed at 170 on the new side" {
  var client = sailing("START,210 ANGLE,150 RUN,30")
  expect say(edit client, "ANGLE,180") == "HELD,1,GYBE"
  end = status(edit client, "CONFIRM,1 RUN,120")
  expect shows(end, "tack=PORT target=-180.0 wind_angle=-169.9 alarm=GYBE_RISK")
  expect shows(report(edit client), "gybes=1 accidental_gybes=0")
}

test "a target of 179 is no gybe, and is sailed at 170 on her own side" {
  var client = sailing("START,210 ANGLE,150 RUN,30")
  end = status(edit client, "ANGLE,179 RUN,120")
  expect shows(end, "tack=STARBOARD wind_angle=170.1 alarm=GYBE_RISK")
  expect shows(report(edit client), "gybes=0")
}

test "while the course is cut short, GYBE changes the wind angle for good, and ANGLE doesn't" {
  (order, target) = each(("GYBE", "-158.5"), ("ANGLE,-165", "-165.0"))
  var client = sailing("WIND,0,14 GUST,100,30,0,25 START,195 ANGLE,165 RUN,112")
  expect shows(status(edit client), "alarm=GYBE_RISK")
  expect say(edit client, order) == "HELD,1,GYBE"
  expect shows(status(edit client, "CONFIRM,1 RUN,600"), "tack=PORT target={target}")
}

test "an accidental gybe just after a tack leaves her at 170 degrees until the next order" {
  var client = sailing("WIND,0,14 START,210 ANGLE,150 RUN,60")
  expect say(edit client, "ANGLE,-110") == "HELD,1,GYBE"
  end = status(edit client, "CONFIRM,1 RUN,5 TACK RUN,600")
  expect shows(end, "target=-110.0 wind_angle=-170.0 alarm=GYBE_RISK")
  expect shows(report(edit client), "accidental_gybes=1")
  expect shows(status(edit client, "ANGLE,-110 RUN,120"), "wind_angle=-110.0 alarm=NONE")
}

test "by compass, a tack keeps the error of the damped wind" {
  var client = sailing("WIND,0,14 SHIFT,300,30,0,25 SET,WIND_DAMPING,120 START,318 AUTO RUN,330")
  expect shows(status(edit client), "wind_angle=67.7")
  expect shows(status(edit client, "TACK RUN,600"), "target=47.8 wind_angle=-22.8 alarm=NONE")
}
