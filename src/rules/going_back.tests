// With `WIND_RESUME` on, the pilot goes back to its wind angle when the wind returns.
import ../analyst { alarms, field, number, outcome, play, report, sailing, say, shows, status }
import ../session { Session }
import ../tuning { Setting }
import ../voyage {
  Act, Bearing, Events, Percent, carry_on, on_or_off, repeatable, slow_tack, time_to_stop,
}

// The wind is lost from 22 seconds until 50, and veers by 20 degrees in that time.
const lost_shift = "DROPOUT,20,30 SHIFT,25,10,0,20"
const reach = "{lost_shift} SET,WIND_RESUME,ON START,270 ANGLE,90 RUN,30"

test "the pilot goes back to its wind angle in the step in which the wind returns" {
  var client = sailing(reach)
  expect shows(status(edit client), "mode=COMPASS target=270.0 alarm=NO_WIND")
  expect shows(status(edit client, "RUN,19.9"), "mode=COMPASS alarm=NO_WIND")

  replies = play(edit client, "RUN,0.1")
  expect replies.size == 2 and replies[0] == "ALARM,time=50.0,alarm=NONE"
  expect shows(replies[1], "mode=WIND target=90.0")
  expect number(status(edit client, "RUN,120"), "heading").is_near(290.0, 1.0)
}

test "an order that's obeyed in the meantime cancels going back, and so does standby" {
  (script, expected) = each(
    ("AUTO", "mode=COMPASS target=270.3"),
    ("STANDBY", "mode=STANDBY rudder=0.0"),
    ("STANDBY AUTO", "mode=COMPASS target=270.3"),
  )
  var client = sailing(reach)
  expect shows(status(edit client, "{script} RUN,140"), expected)
}

test "an order that's confirmed in the meantime cancels going back" {
  var client = sailing(reach)
  expect say(edit client, "TURN,10") == "HELD,1,NO_WIND"
  expect shows(status(edit client, "CONFIRM,1 RUN,140"), "mode=COMPASS target=280.0")
}

test "an order that's refused, or held and never confirmed, doesn't cancel going back" {
  var client = sailing(reach)
  expect say(edit client, "TACK") == "ERROR,NO_WIND"
  expect say(edit client, "TURN,10") == "HELD,1,NO_WIND"
  expect shows(status(edit client, "RUN,20"), "mode=WIND target=90.0")
  expect say(edit client, "CONFIRM,1") == "ERROR,NOTHING_TO_CONFIRM"
}

test "a pilot that was on the compass when the wind was lost stays on it" {
  var client = sailing("{lost_shift} SET,WIND_RESUME,ON START,270 AUTO RUN,30")
  expect shows(status(edit client, "RUN,140"), "mode=COMPASS target=270.0")
}

test "going back depends on the setting in the step in which the wind returns" {
  (script, expected) = each(
    ("SET,WIND_RESUME,ON RUN,20", "mode=WIND target=90.0"),
    ("RUN,30 SET,WIND_RESUME,ON RUN,200", "mode=COMPASS target=270.0"),
    ("SET,WIND_RESUME,ON RUN,19.9 SET,WIND_RESUME,OFF RUN,0.1", "mode=COMPASS target=270.0"),
  )
  var client = sailing("{lost_shift} DROPOUT,200,5 START,270 ANGLE,90 RUN,30")
  expect shows(status(edit client, script), expected)
}

test "the pilot goes back every time, after a calm as after a dropout" {
  var client = sailing("SHIFT,20,5,-12,0 SHIFT,60,5,12,0 DROPOUT,150,5 SET,WIND_RESUME,ON")
  expect shows(status(edit client, "START,270 ANGLE,90 RUN,40"), "mode=COMPASS alarm=NO_WIND")
  expect alarms(edit client, "RUN,30") == ["61.5 NONE"]
  expect shows(status(edit client), "mode=WIND target=90.0")
  expect shows(status(edit client, "RUN,83"), "mode=COMPASS")
  expect shows(status(edit client, "RUN,2"), "mode=WIND target=90.0")
}

test "the pilot goes back however long the wind was gone" {
  var client = sailing("DROPOUT,20,7000 SET,WIND_RESUME,ON START,270 ANGLE,90")
  expect shows(status(edit client, "RUN,3600 RUN,3600"), "mode=WIND target=90.0")
}

test "if the wind is lost in a tack, the pilot goes back to the new side's angle" {
  var client = sailing("DROPOUT,31,10 SET,WIND_RESUME,ON START,315 ANGLE,45 RUN,30 TACK")
  expect shows(status(edit client, "RUN,10"), "mode=COMPASS target=45.0")
  expect shows(status(edit client, "RUN,110"), "mode=WIND target=-45.0 tack=PORT")
  expect shows(report(edit client), "tacks=1")
}

test "going back doesn't clear the alarm for a missed tack" {
  var client = sailing("DROPOUT,200,5 SET,WIND_RESUME,ON {slow_tack}")
  expect alarms(edit client, "RUN,200")
    == ["160.0 MISSED_TACK", "202.0 NO_WIND", "205.0 MISSED_TACK"]
  expect shows(status(edit client), "mode=WIND target=60.0 alarm=MISSED_TACK")
}

test "going back doesn't undo a gybe that a shift brought in the dropout" {
  var client = sailing("DROPOUT,5,40 SHIFT,10,10,0,-60 SET,WIND_RESUME,ON START,140 ANGLE,-140")
  expect outcome(edit client) == "gybe 130"
  expect shows(status(edit client), "mode=WIND target=-140.0 alarm=GYBE_RISK tack=STARBOARD")
}

test "going back finishes a tack from a broad reach" {
  var client = sailing("SET,WIND_RESUME,ON DROPOUT,30,3 START,240 ANGLE,120 RUN,30")
  expect alarms(edit client, "TACK RUN,600") == ["32.0 NO_WIND", "33.0 NONE"]
  end = status(edit client)
  expect shows(end, "mode=WIND tack=PORT")
  expect number(end, "wind_angle").is_near(-120.0, 1.0)
  expect shows(report(edit client), "tacks=1 gybes=0")
}

test "with no turn left, the pilot goes back by the shorter way, and stops short of a gybe" {
  var client = sailing("SET,WIND_RESUME,ON DROPOUT,20,200 SHIFT,40,60,0,35 START,210 ANGLE,150")
  end = status(edit client, "RUN,300")
  expect shows(end, "tack=PORT target=150.0 alarm=GYBE_RISK")
  expect shows(report(edit client), "gybes=1 accidental_gybes=1")
}

test "a confirmed gybe is finished if the pilot goes back to its angle in the middle of it" {
  (start, expected) = each((140, "gybe 220"), (220, "gybe 140"))
  var client = sailing("DROPOUT,0.1,{each(3, 5, 7, 30)} SET,WIND_RESUME,ON START,{start} VANE")
  expect say(edit client, "GYBE") == "HELD,1,GYBE"
  _ = play(edit client, "CONFIRM,1")
  expect outcome(edit client) == expected
  expect shows(status(edit client), "mode=WIND alarm=NONE")
  expect shows(report(edit client), "gybes=1 accidental_gybes=0")
}

// For a moment she's past that angle, and has to go on for the boom to swing.
test "a confirmed gybe to near dead downwind is no accident, whenever the wind returns" {
  side = each(1, -1)
  steps = each(21..100)
  var client = sailing("DROPOUT,0.1,{steps / 10}.{steps % 10} SET,WIND_RESUME,ON")
  _ = play(edit client, "START,{180 - 30 * side} VANE")
  expect say(edit client, "ANGLE,{178 * side}") == "HELD,1,GYBE"
  expect shows(report(edit client, "CONFIRM,1 RUN,40"), "gybes=1 accidental_gybes=0")
}

test "going back finishes a confirmed gybe, even if a tack would be shorter" {
  var client = sailing("SET,WIND_RESUME,ON DROPOUT,30,3 START,315 ANGLE,45 RUN,30")
  expect say(edit client, "GYBE") == "HELD,1,GYBE"
  end = status(edit client, "CONFIRM,1 RUN,600")
  expect shows(end, "mode=WIND tack=PORT")
  expect number(end, "wind_angle").is_near(-45.0, 1.0)
  expect shows(report(edit client), "tacks=0 gybes=1 accidental_gybes=0")
}

// The shift gybes her so early in the turn that the pilot takes it for a tack.
test "after a gybe in the dropout, she finishes her turn and doesn't go back through the wind" {
  var client = sailing("DROPOUT,0.1,20 SHIFT,5,2,0,-130 SET,WIND_RESUME,ON SET,TURN_RATE,1")
  _ = play(edit client, "START,60 VANE")
  expect say(edit client, "TURN,180") == "HELD,1,GYBE"
  _ = play(edit client, "CONFIRM,1")
  expect say(edit client, "TURN,170") == "HELD,2,GYBE"
  _ = play(edit client, "CONFIRM,2")
  expect outcome(edit client) == "gybe tack 277"
  expect shows(status(edit client), "mode=WIND target=-50.0 alarm=NONE tack=PORT")
}

test "a confirmed turn that ended in the dropout doesn't cover a gybe in going back" {
  var client = sailing("DROPOUT,0.1,60 SHIFT,2,5,0,70 SET,WIND_RESUME,ON START,140 VANE")
  expect say(edit client, "GYBE") == "HELD,1,GYBE"
  _ = play(edit client, "CONFIRM,1")
  expect outcome(edit client) == "240"
  expect shows(status(edit client), "mode=WIND target=140.0 alarm=GYBE_RISK tack=PORT")
}

// The pilot can't allow for a shift that comes in the dropout, and she may be swinging into a gybe
// as the wind returns. That's excused only if a pilot that stays on the compass can't stop it.
test "going back to a wind angle never gybes her, wherever the wind returns from" (
  start: Bearing,
  veer: Bearing,
  wind: Percent,
  has_waves: Bool,
  settings: List<(Setting, Percent)>,
) {
  var client = sailing("WIND,0,{6 + wind / 4} DROPOUT,20,40 SHIFT,25,10,0,{veer - 180}")
  if has_waves { _ = play(edit client, "WAVE,1.5,7,0") }
  for (setting, share) in settings { _ = play(edit client, Act.set(setting, share).fields()) }
  _ = play(edit client, "START,{start} VANE RUN,59.9")

  var by_compass = copy client
  _ = play(edit client, "SET,WIND_RESUME,ON")
  at_first = "MARK RUN,{time_to_stop}"
  expect number(report(edit client, at_first), "gybes")
    <= number(report(edit by_compass, at_first), "gybes")
  expect shows(report(edit client, "MARK RUN,90"), "gybes=0")
  expect field(status(edit client), "mode") == "WIND"
}

test "if she's swinging into a gybe as the wind returns, the rudder comes back at full speed" {
  var client = sailing("DROPOUT,20,40 SHIFT,25,10,0,-180 SET,WIND_RESUME,ON SET,GAIN,8.32")
  _ = play(edit client, "SET,COUNTER_RUDDER,0 SET,RUDDER_LIMIT,25.25 START,0 VANE RUN,59")
  expect play(edit client, "RUN,3,1")[1..].map(state => number(state, "rudder"))
    == [-25.3, -15.3, -5.3]
}

// Works out when the pilot should go back to a wind angle, from what the client has sent and seen.
data Watcher { state: Text, is_on: Bool, angle: Text? = none }

fn Watcher.see(edit self, state: Str) {
  before = replace(edit @state, state)
  had_wind = field(before, "alarm") != "NO_WIND"
  has_wind = field(state, "alarm") != "NO_WIND"
  if had_wind and not has_wind and field(before, "mode") == "WIND" {
    @angle = field(before, "target")
  }

  if has_wind and not had_wind {
    if @angle.take() is some(angle) and @is_on {
      expect field(state, "mode") == "WIND" and field(state, "target") == angle
    } else {
      expect field(state, "mode") == field(before, "mode")
      expect field(state, "target") == field(before, "target")
    }
  }
}

fn Watcher.sail(edit self, edit client: Session, seconds: Int) {
  @state = status(edit client)
  for reply in play(edit client, "RUN,{seconds},0.1") {
    if reply.starts_with("STATE") { @see(reply) }
  }
}

// The wind comes and goes all the time, in dropouts, in calms, or as waves take it over a knot.
test "the pilot goes back to its wind angle just when it should, whatever is sent" (
  start: Bearing,
  is_on: Bool,
  confirms: Bool,
  events: Events,
) {
  weather = each(
    List.filled_by(8, at => "DROPOUT,{1 + at * 15},9").join(" "),
    List.filled_by(4, at => "GUST,{at * 30},28,-16,40").join(" "),
    "WIND,0,1.05 WAVE,0.5,5,20",
  )
  var client = sailing("{weather} SET,WIND_RESUME,{on_or_off(is_on)} START,{start}")
  var watcher = Watcher { state: status(edit client), is_on }
  _ = say(edit client, "VANE")
  for event in repeatable(events) {
    watcher.sail(edit client, 4)
    match event {
      :act(:run(seconds)) => watcher.sail(edit client, 1 + seconds / 10)
      :act(:set(_, _)) | :mark | :wave_filter(_) => _ = carry_on(edit client, [event])
      :wind_resume(value) => {
        _ = carry_on(edit client, [event])
        watcher.is_on = value
      }
      else => {
        exchanges = carry_on(edit client, if confirms { [event, :confirm] } else { [event] })
        if exchanges.any(((_, answer)) => answer == "OK") { watcher.angle = none }
      }
    }
  }

  watcher.sail(edit client, 30)
}
