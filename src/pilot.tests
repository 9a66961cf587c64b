// These tests sail the whole simulation, and look at what a client would see.
import ./analyst { field, hold_in, number, play, report, sailing, say, send, status }
import ./session { Session }
import ./voyage {
  Act, Bearing, Event, Events, Percent, Sea, carry_on, on_or_off, repeatable, rough, watch, waves,
}

fn is_heading(state: Str, heading: F64, tolerance: F64) -> Bool {
  angles.signed(number(state, "heading") - heading).abs() <= tolerance
}

test "the pilot holds a compass heading through a gust, and trims out the weather helm" {
  heading = each(0, 45, 90, 160, 250)
  var client = sailing("WIND,300,12 GUST,60,20,8,0 START,{heading} AUTO")
  for state in play(edit client, "RUN,180,1") { expect is_heading(state, F64(heading), 4.0) }
  expect is_heading(status(edit client), F64(heading), 0.5)
}

test "standby releases the rudder in the very next step" {
  var client = sailing("START,315 AUTO RUN,60")
  rudder = number(status(edit client), "rudder")
  expect rudder < -2.0

  states = play(edit client, "STANDBY STATUS RUN,5,0.1")
  expect states.all(state => field(state, "mode") == "STANDBY")
  expect number(states[1], "rudder") > rudder + 0.3
  expect number(status(edit client), "rudder") == 0.0
}

// A free rudder trails, and loses a sixth of its angle in each step. `STATE` rounds it to tenths.
test "standby frees the rudder whatever the pilot was doing, and weather doesn't engage it" (
  start: Bearing,
  swells: Sea,
  events: Events,
) {
  var client = sailing("{waves(swells)} START,{start} AUTO")
  for event in rough(events) + [:act(each(:tack, :gybe))] {
    for reply in watch(edit client, event) {
      if hold_in(reply) is some(hold) { _ = say(edit client, "CONFIRM,{hold.number}") }
    }
  }

  var rudder = number(play(edit client, "RUN,1").last() else "", "rudder")
  _ = play(edit client, "STANDBY")
  for event in [Event.dropout(10), :sudden_shift(start), :act(:run(15))] {
    for reply in watch(edit client, event) {
      if not reply.starts_with("STATE") { continue }
      expect field(reply, "mode") == "STANDBY"
      expect number(reply, "rudder").is_near(rudder * 5.0 / 6.0, 0.1)
      rudder = number(reply, "rudder")
    }
  }
}

test "standby is never refused" {
  var client = sailing(each("", "START,0", "DROPOUT,0,10 START,90 AUTO"))
  expect say(edit client, each("STANDBY", "STANDBY,", "STANDBY,NOW")) == "OK"
}

test "the alarm is raised when the wind goes stale, and cleared when it returns" {
  var client = sailing("DROPOUT,10,20 START,90 AUTO")
  replies = play(edit client, "RUN,20 RUN,20")
  expect replies.size == 4
  expect replies[0] == "ALARM,time=12.0,alarm=NO_WIND"
  expect field(replies[1], "alarm") == "NO_WIND"
  expect replies[2] == "ALARM,time=30.0,alarm=NONE"
}

test "a trial that starts without wind raises the alarm at once" {
  var client = sailing("DROPOUT,0,10")
  expect play(edit client, "START,90") == ["ALARM,time=0.0,alarm=NO_WIND"]
}

// These are in steps of 0.1 seconds, so that many are within a step or two of the limit.
data Gap { start: u8, length: Percent }
type Gaps = List<Gap> where it.size <= 5
type Orders = List<Act> where it.size <= 7

fn tenths(steps: Int) -> Text { "{steps / 10}.{steps % 10}" }

// A pilot that has yet to hear from the sensor has no wind either.
fn is_stale(gaps: Gaps, step: Int) -> Bool {
  for earlier in max(step - 20, 0)..=step {
    if not gaps.any(gap => Int(gap.start) <= earlier <= Int(gap.start) + gap.length) {
      return false
    }
  }

  true
}

test "the alarm lasts just as long as the wind is stale, and the pilot keeps one heading" (
  start: Bearing,
  wind: Percent,
  swells: Sea,
  gaps: Gaps,
  orders: Orders,
) {
  var client = sailing("WIND,0,{10 + wind / 5} SHIFT,0,30,0,15 {waves(swells)}")
  for gap in gaps {
    _ = play(edit client, "DROPOUT,{tenths(gap.start)},{tenths(gap.length + 1)}")
  }

  var replies = play(edit client, "START,{start} AUTO") + send(edit client, "VANE")
  for at in 0..8 {
    replies.append(play(edit client, "RUN,5,0.1"))
    if orders.get(at) is some(order) and order is not :run(_) {
      replies.append(send(edit client, order.fields()))
    }
  }

  var step = 0, announced = "NONE", kept: Text? = none
  for reply in replies {
    if reply.starts_with("ALARM") { announced = field(reply, "alarm") }
    if reply == "OK" { kept = none }  // `AUTO` may stop her where she is.
    if not reply.starts_with("STATE") { continue }

    step += 1
    expect field(reply, "alarm") == announced
    expect (announced == "NO_WIND") == is_stale(gaps, step)
    if announced == "NO_WIND" {
      expect field(reply, "mode") == "COMPASS"
      expect kept is none or kept == field(reply, "target")
    }

    kept = if announced == "NO_WIND" { field(reply, "target") } else { none }
  }

  expect step == 400
}

// Works out when the pilot should go back to a wind angle, from what the client has sent and seen.
data Watcher { state: Text, is_on: Bool, angle: Text? = none }

fn Watcher.see(edit self, state: Str) {
  before = replace(edit @state, state)
  had_wind = field(before, "alarm") != "NO_WIND"
  has_wind = field(state, "alarm") != "NO_WIND"
  if had_wind and not has_wind and field(before, "mode") == "WIND" {
    @angle = field(before, "target")
  }

  if has_wind and not had_wind {
    if @angle.take() is some(angle) and @is_on {
      expect field(state, "mode") == "WIND" and field(state, "target") == angle
    } else {
      expect field(state, "mode") == field(before, "mode")
      expect field(state, "target") == field(before, "target")
    }
  }
}

fn Watcher.sail(edit self, edit client: Session, seconds: Int) {
  @state = status(edit client)
  for reply in play(edit client, "RUN,{seconds},0.1") {
    if reply.starts_with("STATE") { @see(reply) }
  }
}

// The wind comes and goes all the time, in dropouts, in calms, or as waves take it over a knot.
test "the pilot goes back to its wind angle just when it should, whatever is sent" (
  start: Bearing,
  is_on: Bool,
  confirms: Bool,
  events: Events,
) {
  weather = each(
    List.filled_by(8, at => "DROPOUT,{1 + at * 15},9").join(" "),
    List.filled_by(4, at => "GUST,{at * 30},28,-16,40").join(" "),
    "WIND,0,1.05 WAVE,0.5,5,20",
  )
  var client = sailing("{weather} SET,WIND_RESUME,{on_or_off(is_on)} START,{start}")
  var watcher = Watcher { state: status(edit client), is_on }
  _ = say(edit client, "VANE")
  for event in repeatable(events) {
    watcher.sail(edit client, 4)
    match event {
      :act(:run(seconds)) => watcher.sail(edit client, 1 + seconds / 10)
      :act(:set(_, _)) | :mark | :wave_filter(_) => _ = carry_on(edit client, [event])
      :wind_resume(value) => {
        _ = carry_on(edit client, [event])
        watcher.is_on = value
      }
      else => {
        exchanges = carry_on(edit client, if confirms { [event, :confirm] } else { [event] })
        if exchanges.any(((_, answer)) => answer == "OK") { watcher.angle = none }
      }
    }
  }

  watcher.sail(edit client, 30)
}

fn stays_on(tack: Str, replies: [Text]) -> Bool {
  replies.all(state => state.starts_with("ALARM") or field(state, "tack") == tack)
}

test "when the wind shifts toward the stern, the pilot leaves its heading rather than gybe" {
  var client = sailing("SHIFT,20,30,0,50 SHIFT,200,30,0,-50 START,200 AUTO")
  replies = play(edit client, "RUN,180,0.5")
  expect stays_on("STARBOARD", replies)
  expect replies.count(line => line.starts_with("ALARM")) == 1
  expect field(status(edit client), "alarm") == "GYBE_RISK"
  expect number(status(edit client), "wind_angle").is_near(170.0, 0.5)

  _ = play(edit client, "RUN,180")
  expect field(status(edit client), "alarm") == "NONE"
  expect is_heading(status(edit client), 200.0, 0.5)
}

test "losing the wind doesn't send the pilot back to a heading that would gybe" {
  var client = sailing("SHIFT,20,30,0,50 DROPOUT,150,1000 START,200 AUTO")
  expect stays_on("STARBOARD", play(edit client, "RUN,300,0.5"))
  expect is_heading(status(edit client), 50.0 + 190.0, 0.5)
}

test "settings that make the boat weave don't overshoot into a gybe" {
  var client = sailing("WIND,0,20 SET,GAIN,10 SET,COUNTER_RUDDER,0 SET,TRIM_TIME,2")
  _ = play(edit client, "SET,RUDDER_LIMIT,30 SET,TURN_RATE,20 START,{each(100, 120, 150)}")
  expect stays_on("PORT", play(edit client, "HEADING,171 RUN,120,0.5"))
}

test "settings that make the boat weave don't overshoot into a gybe in a dropout" {
  (script, tack) = each(
    ("WIND,0,9 SET,GAIN,10 SET,RUDDER_LIMIT,30 DROPOUT,2,99 START,163 TACK", "STARBOARD"),
    ("WIND,0,32 SET,TRIM_TIME,2 DROPOUT,2,99 START,317 HEADING,183", "STARBOARD"),
    ("WIND,0,20 SET,GAIN,10 SET,COUNTER_RUDDER,0 DROPOUT,1,99 START,120 HEADING,171", "PORT"),
  )
  var client = sailing("{script} RUN,90")
  expect field(status(edit client), "alarm") == "NO_WIND"
    and field(status(edit client), "tack") == tack
  expect field(report(edit client), "gybes") == "0"
}

test "the wind that was lost doesn't keep the pilot from a heading that's confirmed" {
  heading = each(174, 179, 183, 220)
  var client = sailing("DROPOUT,5,1000 START,150 AUTO RUN,10")
  expect say(edit client, "HEADING,{heading}") == "HELD,1,NO_WIND"
  _ = play(edit client, "CONFIRM,1 RUN,120")
  expect is_heading(status(edit client), F64(heading), 0.5)
}

test "a trim that's wound up doesn't push a slow boat into a gybe as the wind shifts" {
  var client = sailing("WIND,0,3 WAVE,1.5,7,0 WAVE,0.6,5,15 SHIFT,19,101,0,-50")
  _ = play(edit client, "SET,GAIN,0.1 SET,TRIM_TIME,2 SET,WIND_DAMPING,600 START,6 ANGLE,-178")
  expect field(report(edit client, "RUN,150"), "gybes") == "0"
}

test "a turn that's confirmed in a dropout doesn't overshoot into a gybe either" {
  var client = sailing("WIND,0,16 SET,GAIN,10 SET,COUNTER_RUDDER,0 SET,RUDDER_LIMIT,29")
  _ = play(edit client, "DROPOUT,2,99 START,38 AUTO RUN,8")
  expect say(edit client, "TURN,120") == "HELD,1,NO_WIND"
  expect field(report(edit client, "CONFIRM,1 RUN,60"), "gybes") == "0"
}
