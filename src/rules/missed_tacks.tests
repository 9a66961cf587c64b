// A tack that's stalled for a minute is given up, and the client is told.
import ../analyst {
  alarms, field, number, outcome, play, report, report_on, sailing, say, send, shows, status,
}
import ../angles
import ../tuning { Setting }
import ../voyage { Act, Events, Percent, Sea, rough, slow_tack, undamped, watch, waves }

test "a tack that stalls for a minute is given up, and can be ordered again" {
  var client = sailing(slow_tack)
  expect alarms(edit client, "RUN,240") == ["160.0 MISSED_TACK"]
  state = status(edit client)
  expect shows(state, "mode=WIND target=60.0 alarm=MISSED_TACK tack=STARBOARD")
  expect number(state, "wind_angle").is_near(60.0, 1.0) and number(state, "speed") > 7.4
  expect shows(report(edit client), "tacks=0 gybes=0")

  expect alarms(edit client, "SET,TURN_RATE,8 TACK RUN,90") == ["340.0 NONE"]
  expect shows(status(edit client), "tack=PORT")
  expect number(status(edit client), "wind_angle").is_near(-60.0, 1.0)
  expect shows(report(edit client), "tacks=1")
}

test "a tack that's missed by compass is given up by compass" {
  var client = sailing("WIND,0,3 START,42 AUTO RUN,100 TACK")
  expect alarms(edit client, "RUN,240") == ["160.0 MISSED_TACK"]
  state = status(edit client)
  expect shows(state, "mode=COMPASS tack=PORT")
  expect number(state, "target").is_near(60.0, 2.0) and number(state, "heading").is_near(60.0, 2.0)
}

test "a slow tack that gets through in time isn't given up" {
  var client = sailing("WIND,0,4 START,318 ANGLE,42 RUN,100 TACK")
  expect alarms(edit client, "RUN,120").is_empty()
  expect shows(status(edit client), "heading=42.0 speed=2.94 tack=PORT")
}

test "a heading across the wind can be a missed tack, and standby clears the alarm" {
  var client = sailing("START,5 HEADING,270")
  expect alarms(edit client, "RUN,300") == ["60.0 MISSED_TACK"]
  state = status(edit client)
  expect shows(state, "mode=COMPASS tack=PORT") and number(state, "target").is_near(60.0, 2.0)

  expect alarms(edit client, "STANDBY") == ["300.0 NONE"]
  expect shows(status(edit client), "alarm=NONE")
}

test "a shift can bring about a missed tack, however much the wind is damped" {
  var client = sailing("WIND,0,3 SET,WIND_DAMPING,{each(0, 600)} START,318 AUTO RUN,600")
  _ = play(edit client, "SHIFT,600,10,0,-35 SHIFT,700,10,0,-12")
  expect alarms(edit client, "RUN,160").is_empty()
  expect field(play(edit client, "RUN,10").last() else "", "alarm") == "MISSED_TACK"
}

test "lying close to the wind isn't a missed tack unless the course is across it" {
  var client = sailing("WIND,0,3 START,318 {each("HEADING,355", "ANGLE,5", "ANGLE,0")}")
  expect alarms(edit client, "RUN,300").is_empty()
  expect number(status(edit client), "wind_angle").abs() < 45.0
}

test "an undamped tack that stalls is given up" {
  var client = sailing("WIND,0,10 WAVE,1,3,0 {undamped} START,270 ANGLE,90 RUN,105")
  expect alarms(edit client, "TACK RUN,95").has("184.7 MISSED_TACK")
  expect shows(status(edit client), "target=60.0")
  expect shows(report(edit client), "tacks=0 gybes=0 missed_tacks=1")
}

test "a tack that a lagging wind leaves short is given up" {
  var client = sailing("SET,WIND_DAMPING,600 SHIFT,600,20,0,65 START,315 ANGLE,45 RUN,620")
  expect shows(status(edit client, "TACK RUN,80"), "alarm=MISSED_TACK")
  expect shows(report(edit client), "tacks=0 missed_tacks=1")
}

test "an order that leaves her in the tack doesn't restart its minute" {
  var client = sailing("{slow_tack} RUN,40 {each("ANGLE,-50", "HEADING,45", "AUTO TURN,60")}")
  expect alarms(edit client, "RUN,100") == ["160.0 MISSED_TACK"]
}

test "a stalled tack's minute starts afresh when the wind returns" {
  var client = sailing("DROPOUT,110,200 {slow_tack}")
  expect alarms(edit client, "RUN,400") == ["112.0 NO_WIND", "310.0 NONE", "370.0 MISSED_TACK"]
  state = status(edit client)
  expect shows(state, "mode=COMPASS tack=STARBOARD") and number(state, "target").is_near(300.0, 2.0)
}

test "a stalled tack's minute starts afresh after standby" {
  var client = sailing("{slow_tack} RUN,40 STANDBY ANGLE,-42")
  expect alarms(edit client, "RUN,100") == ["200.0 MISSED_TACK"]
}

test "waves that keep swinging the boom keep restarting a stalled tack's minute" {
  var client = sailing("")
  script = "WIND,0,3 WAVE,1.76,3,231 START,120 ANGLE,-120 RUN,119.3 TACK RUN,600"
  expect alarms(edit client, script).is_empty()
  expect shows(status(edit client), "wind_angle=-4.0")
  expect shows(report(edit client), "tacks=0 missed_tacks=0")
}

test "giving up a tack drops a held order" {
  var client = sailing("{slow_tack} RUN,50")
  expect say(edit client, "TURN,180") == "HELD,1,GYBE"
  expect alarms(edit client, "RUN,10") == ["160.0 MISSED_TACK"]
  expect say(edit client, "CONFIRM,1") == "ERROR,NOTHING_TO_CONFIRM"
  expect say(edit client, "GYBE") == "HELD,2,GYBE"
}

test "giving up a tack ends the permission for a gybe that was to follow it" {
  var client = sailing("SHIFT,300,200,0,150 SET,TURN_RATE,2 START,318 AUTO RUN,100 TACK")
  expect say(edit client, "TURN,180") == "HELD,1,GYBE"
  expect alarms(edit client, "CONFIRM,1 RUN,100") == ["160.0 MISSED_TACK"]
  expect outcome(edit client) == "300"

  _ = play(edit client, "RUN,200")
  expect shows(report(edit client), "tacks=0 gybes=0")
}

test "the alarm for a missed tack outlasts a held order, but not its confirmation" {
  var client = sailing("{slow_tack} RUN,100")
  expect send(edit client, "GYBE") == ["HELD,1,GYBE"]
  expect send(edit client, "CONFIRM,2") == ["ERROR,NOTHING_TO_CONFIRM"]
  expect shows(status(edit client), "alarm=MISSED_TACK")
  expect alarms(edit client, "CONFIRM,1 RUN,200") == ["200.0 NONE"]
}

test "a new trial starts without the alarm for a missed tack" {
  var client = sailing("{slow_tack} RUN,100 START,318")
  expect shows(status(edit client), "alarm=NONE")
}

test "the other alarms are shown in place of a missed tack while they last" {
  var client = sailing("DROPOUT,250,10 SHIFT,300,60,0,120 SHIFT,400,60,0,-120 {slow_tack}")
  expect alarms(edit client, "RUN,400").map(alarm => alarm.words().last() else "")
    == ["MISSED_TACK", "NO_WIND", "MISSED_TACK", "GYBE_RISK", "MISSED_TACK"]
}

test "a helm that's too weak to bear away still raises the alarm" {
  var client = sailing("WIND,0,20 SET,RUDDER_LIMIT,5 {slow_tack}")
  expect alarms(edit client, "RUN,600") == ["160.0 MISSED_TACK"]
  expect number(status(edit client), "wind_angle").is_near(28.0, 1.0)
}

test "missed tacks are counted since the start or the mark" {
  (script, count) = each(
    ("RUN,59.9", "0"),
    ("RUN,60", "1"),
    ("RUN,200 STANDBY RUN,1", "1"),
    ("RUN,200 ANGLE,42 RUN,60 TACK RUN,100", "2"),
    ("RUN,60 MARK RUN,100", "0"),
    ("RUN,59.9 MARK RUN,100", "1"),
    ("RUN,200 START,318", "0"),
  )
  totals = report_on("SET,TURN_RATE,2 START,318 ANGLE,42 RUN,100 TACK {script}")
  expect shows(totals, "missed_tacks={count}")
}

test "a tack that's missed under the alarm for the last one is counted too" {
  var client =
    sailing("WIND,0,3 SET,TURN_RATE,1 SHIFT,200,100,0,-70 START,318 AUTO RUN,100 TACK RUN,100")
  expect play(edit client, "RUN,300").all(reply => not reply.starts_with("ALARM"))
  expect field(report(edit client), "missed_tacks") == "2"
}

// Returns how far across the real wind the course lies, from the side that she's on, or none in
// standby.
fn course_across_wind(state: Str) -> F64? {
  course = match field(state, "mode") {
    "COMPASS" => number(state, "target")
    "WIND" => number(state, "pilot_wind_from") - number(state, "target")
    else => return none
  }

  end = angles.signed(number(state, "wind_from") - course)
  if field(state, "tack") == "STARBOARD" { -end } else { end }
}

// A missed tack goes by the pilot's estimate. In waves, that's near the real wind only once the
// pilot has learned the mast's height, which is 18 metres.
fn knows_wind(state: Str, swells: Sea) -> Bool {
  swells.is_empty() or number(state, "mast_height").is_near(18.0, 2.0)
}

// These two judge by the real wind, and leave 5 degrees for the error in the pilot's estimate.
fn is_stalled_in_silence(state: Str) -> Bool {
  if field(state, "alarm") != "NONE" or number(state, "wind_angle").abs() > 40.0 { return false }
  course_across_wind(state) is some(across) and across > 5.0
}

// Under `GYBE_RISK`, the course may be so far across the wind that it's past her stern.
fn is_clearly_not_stalled(state: Str) -> Bool {
  if number(state, "wind_angle").abs() > 50.0 { return true }
  field(state, "alarm") != "GYBE_RISK"
    and course_across_wind(state) is some(across)
    and across < -5.0
}

// `states` has those of the steps before the one in which a tack was given up.
fn expect_a_stalled_minute(states: [Text], tack: Str, swells: Sea) {
  expect states.size >= 599
  for at in states.size - 599..states.size {
    state = states[at]
    expect field(state, "mode") != "STANDBY" and field(state, "alarm") != "NO_WIND"
    expect field(state, "tack") == tack

    is_shifting = field(state, "wind_from") != field(states[max(at - 20, 0)], "wind_from")
    if knows_wind(state, swells) and not is_shifting { expect not is_clearly_not_stalled(state) }
  }
}

// She sets out close to the wind with a weak helm, so that many of these tacks stall. Either way,
// the pilot's estimate gets 2 seconds in which to catch up with a shift.
test "whatever stalls a tack, it's given up after a minute, and not before" (
  start: Percent,
  wind: Percent,
  swells: Sea,
  wind_resume: Bool,
  events: Events,
) {
  weakness = each("TURN_RATE,2", "RUDDER_LIMIT,10")
  var client = sailing("WIND,0,{3 + wind / 10} {waves(swells)} SET,{weakness}")
  if wind_resume { _ = play(edit client, "SET,WIND_RESUME,ON") }
  _ = play(edit client, "START,{(310 + start) % 360} {each("AUTO", "VANE")} TACK")

  var silent_steps = 0, announced = "NONE", is_given_up = false, states = List<Text>()
  for event in rough(events) + [:act(:run(70))] {
    for reply in watch(edit client, event) {
      if reply.starts_with("ALARM") { announced = field(reply, "alarm") }
      if not reply.starts_with("STATE") { continue }
      expect field(reply, "alarm") == announced
      is_silent = knows_wind(reply, swells) and is_stalled_in_silence(reply)
      silent_steps = if is_silent { silent_steps + 1 } else { 0 }
      expect silent_steps <= 620

      if announced == "MISSED_TACK" and not is_given_up {
        expect_a_stalled_minute(states, field(reply, "tack"), swells)
      }

      is_given_up = announced == "MISSED_TACK" or (is_given_up and announced != "NONE")
      states.push(reply)
    }
  }
}

test "a tack that stalls before the pilot has learned the waves is still given up" {
  var client = sailing("WIND,0,3 WAVE,0.72,5.28,300 SET,TURN_RATE,2 START,345 TACK DROPOUT,0,10")
  expect play(edit client, "RUN,80").has("ALARM,time=72.1,alarm=MISSED_TACK")
}

// This judges by the simulated boom. The settings change just as the pilot starts to bear away.
test "no settings gybe the boat after a missed tack" (
  wind: Percent,
  has_waves: Bool,
  settings: List<(Setting, Percent)>,
) {
  var client = sailing("SET,TURN_RATE,1 START,{each(318, 42)} {each("AUTO", "VANE")} TACK RUN,60")
  expect field(status(edit client), "alarm") == "MISSED_TACK"

  _ = play(edit client, "SHIFT,60,20,{wind / 4 - 9},0")
  if has_waves { _ = play(edit client, "WAVE,1.5,7,0") }
  for (setting, share) in settings { _ = play(edit client, Act.set(setting, share).fields()) }
  expect field(report(edit client, "RUN,200"), "gybes") == "0"
}
