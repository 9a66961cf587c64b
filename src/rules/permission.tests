// A confirmation gives permission for one gybe. That gybe is made, and is no accident.
import ../analyst {
  alarms, hold_in, number, outcome, play, report, report_on, sailing, say, shows, status,
}
import ../angles
import ../voyage { Bearing, Percent, undamped }

test "a gybe is counted as an accident unless it was confirmed" {
  var client = sailing("START,140 VANE")
  expect say(edit client, "GYBE") == "HELD,1,GYBE"
  expect alarms(edit client, "CONFIRM,1 RUN,60").is_empty()
  expect shows(report(edit client), "gybes=1 accidental_gybes=0 missed_tacks=0")

  unseen_shift = report_on("DROPOUT,0,100 SHIFT,0,10,0,-60 START,140 AUTO RUN,60")
  expect shows(unseen_shift, "gybes=1 accidental_gybes=1 missed_tacks=0")
}

test "a confirmed gybe is made even if she tacks on the way to it" {
  (script, order, expected) = each(
    ("START,315 AUTO TACK", "TURN,180", "tack gybe 225"),
    ("START,140 AUTO TURN,-180", "TURN,-180", "tack gybe 140"),
    ("START,315 VANE RUN,30 TACK RUN,6", "GYBE", "tack tack gybe 45"),
  )
  var client = sailing(script)
  expect say(edit client, order) == "HELD,1,GYBE"
  _ = play(edit client, "CONFIRM,1")
  expect outcome(edit client) == expected
}

test "a confirmed gybe is finished through a dropout" {
  var client = sailing("DROPOUT,0.1,{each(3, 1000)} START,140 AUTO")
  expect say(edit client, "HEADING,220") == "HELD,1,GYBE"
  _ = play(edit client, "CONFIRM,1")
  expect outcome(edit client) == "gybe 220"
}

test "a confirmed gybe is made through a gust or waves, and is no accident" {
  (script, seconds, target) = each(
    ("WIND,0,14 GUST,100,20,0,-25 START,190 ANGLE,170 RUN,99", 600, "-170.0"),
    ("WIND,0,14 GUST,100,10,6,-30 START,195 ANGLE,168 RUN,101", 60, "-168.0"),
    ("WIND,0,6 WAVE,2,6,330 {undamped} START,210 ANGLE,150 RUN,105.4", 600, "-150.0"),
  )
  var client = sailing(script)
  expect say(edit client, "GYBE") == "HELD,1,GYBE"
  end = status(edit client, "CONFIRM,1 RUN,{seconds}")
  expect shows(end, "tack=PORT target={target}")
  expect shows(report(edit client), "gybes=1 accidental_gybes=0")
}

test "a gybe that's confirmed after a shift is made in every replay, whatever its damping" {
  var client =
    sailing("WIND,0,14 SHIFT,300,60,0,-35 SET,WIND_DAMPING,60 START,200 ANGLE,160 RUN,360")
  expect say(edit client, "GYBE") == "HELD,1,GYBE"
  end = status(edit client, "CONFIRM,1 RUN,600")
  expect shows(end, "tack=PORT alarm=NONE") and number(end, "wind_angle").is_near(-160.0, 1.0)

  results = play(edit client, "SWEEP,LEAST,rudder_travel,WIND_DAMPING,8,60")
  expect results[..2].all(result => shows(result, "gybes=1 accidental_gybes=0 mishaps=0"))
}

// For a moment she's past that angle, and has to go on for the boom to swing.
test "a confirmed gybe to near dead downwind is no accident, whenever the wind is lost" {
  var client = sailing("DROPOUT,{each(1..10)},1000 SET,TURN_RATE,4 START,170 VANE")
  expect say(edit client, "ANGLE,178") == "HELD,1,GYBE"
  expect shows(report(edit client, "CONFIRM,1 RUN,40"), "gybes=1 accidental_gybes=0")
}

test "by compass, a confirmed gybe outlasts a gust that passes before she's on her heading" {
  var client = sailing("WAVE,0.5,7,20 GUST,15,10,6,-20 {each("", "DROPOUT,15,3")}")
  _ = play(edit client, "START,270 AUTO RUN,14")
  expect say(edit client, "HEADING,169") == "HELD,1,GYBE"
  expect shows(status(edit client, "CONFIRM,1 RUN,120"), "tack=PORT")
  expect shows(report(edit client), "gybes=1 accidental_gybes=0")
}

test "by compass, a confirmed gybe is made though the damped wind would leave her short" {
  var client = sailing("SET,WIND_DAMPING,600 SHIFT,600,20,0,-35 START,200 AUTO RUN,620")
  expect say(edit client, "GYBE") == "HELD,1,GYBE"
  expect shows(status(edit client, "CONFIRM,1 RUN,60"), "tack=PORT")
  expect shows(report(edit client), "gybes=1 accidental_gybes=0")
}

test "a confirmed gybe isn't counted as an accident if the sensor fails during it" {
  var client = sailing("DROPOUT,1,1000 START,170 AUTO")
  expect say(edit client, "GYBE") == "HELD,1,GYBE"
  totals = report(edit client, "CONFIRM,1 RUN,60")
  expect shows(totals, "gybes=1 accidental_gybes=0 missed_tacks=0")
}

test "a tack on the way doesn't use up the confirmation of a pilot that never had the wind" {
  side = each(1, -1)
  var client = sailing("DROPOUT,0,1000 START,{180 + 135 * side}")
  expect say(edit client, "TURN,{90 * side}") == "HELD,1,NO_WIND"
  _ = play(edit client, "CONFIRM,1")
  expect say(edit client, "TURN,{180 * side}") == "HELD,2,NO_WIND"
  totals = report(edit client, "CONFIRM,2 RUN,120")
  expect shows(totals, "tacks=1 gybes=1 accidental_gybes=0 missed_tacks=0")
}

// She starts at least 2 degrees short of dead downwind, and ends at least 2 past where the boom
// swings.
test "no confirmed gybe is an accident, however small the turn and whenever the sensor fails" (
  short: Percent,
  past: Percent,
  fails_at: Percent,
) {
  side = each(1, -1)
  var client =
    sailing("DROPOUT,{fails_at / 5},1000 START,{180 - (2 + short / 2) * side} AUTO RUN,5")
  expect say(edit client, "HEADING,{180 + (7 + past / 5) * side}").starts_with("HELD,1,")
  totals = report(edit client, "CONFIRM,1 RUN,60")
  expect shows(totals, "gybes=1 accidental_gybes=0 missed_tacks=0")
}

type Turns = List<Bearing> where it.size <= 4

// Returns how many of the bearings from one to the other are dead downwind in a northerly.
fn gybes_between(from: Int, to: Int) -> Int {
  ((to - 180).floor_div(360) - (from - 180).floor_div(360)).abs()
}

// A confirmation covers one gybe, and the pilot keeps 10 degrees from dead downwind. So this leaves
// out turns that need two, or that start or end within 15 degrees of it.
test "turns are sailed in full once they're confirmed, and no gybe in them is an accident" (
  start: Bearing,
  turns: Turns,
) {
  var client = sailing("START,{start} {each("AUTO", "VANE")}"), end = start
  if (start - 180).abs() < 15 or angles.signed(F64(start)).abs() < 60.0 { return }
  for turn in turns {
    next = end + turn - 180
    if gybes_between(start, next) > 1 or (next.floor_mod(360) - 180).abs() < 15 { break }
    end = next
    if hold_in(say(edit client, "TURN,{turn - 180}")) is some(hold) {
      _ = play(edit client, "CONFIRM,{hold.number}")
    }
  }

  // She can't hold a course that's close to the wind.
  if angles.signed(F64(end)).abs() < 40.0 { return }

  var heading = F64(start)
  for state in play(edit client, "RUN,240,1") {
    if state.starts_with("STATE") { heading += angles.signed(number(state, "heading") - heading) }
  }

  expect heading.is_near(F64(end), 2.0)
  gybes = gybes_between(start, end)
  expect shows(report(edit client), "gybes={gybes} accidental_gybes=0 missed_tacks=0")
}

test "a confirmation covers one gybe, and not one that a later shift would bring" {
  var client = sailing("SHIFT,130,40,0,60 START,140 AUTO")
  expect say(edit client, "HEADING,220") == "HELD,1,GYBE"
  _ = play(edit client, "CONFIRM,1")
  expect outcome(edit client) == "gybe 220"
  expect outcome(edit client) == "250"
}

test "by compass, a confirmation ends once she's on her heading" {
  var client = sailing("GUST,0,120,0,-60 SET,TURN_RATE,2 START,240 AUTO")
  expect say(edit client, "HEADING,165") == "HELD,1,GYBE"
  expect shows(status(edit client, "CONFIRM,1 RUN,200"), "tack=STARBOARD alarm=GYBE_RISK")
  expect shows(report(edit client), "gybes=0")
}

test "a turn that was confirmed for want of the wind doesn't cover a gybe once the wind is back" {
  var client = sailing("DROPOUT,0,5 SHIFT,60,60,0,-20 START,140 AUTO")
  expect say(edit client, "HEADING,175") == "HELD,1,NO_WIND"
  expect shows(status(edit client, "CONFIRM,1 RUN,200"), "tack=PORT alarm=GYBE_RISK")
  expect shows(report(edit client), "gybes=0")
}

test "a turn that was confirmed in a dropout doesn't cover a gybe once it's over" {
  var client = sailing("DROPOUT,1,1000 SHIFT,60,10,0,-60 START,140 AUTO RUN,10")
  expect say(edit client, "TURN,{each(5, 20)}") == "HELD,1,NO_WIND"
  totals = report(edit client, "CONFIRM,1 RUN,120")
  expect shows(totals, "gybes=1 accidental_gybes=1 missed_tacks=0")
}

// In the first, a shift gybes her back before the turn is over. In the second, a wave gybes her as
// she starts to head up, and the turn takes her back.
test "a gybe uses up its confirmation even if the pilot never had the wind" {
  (script, order) = each(
    ("SET,TURN_RATE,2 SHIFT,20,1,0,40 START,170", "TURN,90"),
    ("SET,TURN_RATE,1 WAVE,2,5,315 START,179", "TURN,-30"),
  )
  var client = sailing("DROPOUT,0,1000 {script}")
  expect say(edit client, order) == "HELD,1,NO_WIND"
  totals = report(edit client, "CONFIRM,1 RUN,25")
  expect shows(totals, "tacks=0 gybes=2 accidental_gybes=1 missed_tacks=0")
}
