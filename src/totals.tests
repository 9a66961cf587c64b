import ./analyst {
  alarms, field, hold_in, number, play, report, report_on, sailing, say, shows, status,
}
import ./voyage { Bearing, Events, Percent, Sea, rough, watch, waves }

test "progress is positive toward the wind, and negative away from it" {
  // The table gives 7.6 knots at 60 degrees and 8.3 at 120, and the rudder takes a little of that.
  (heading, vmg) = each((300, 3.8), (120, -4.15))
  totals = report_on("START,{heading} AUTO RUN,60 MARK RUN,100")
  expect field(totals, "seconds") == "100.0"
  expect number(totals, "vmg").is_near(vmg, 0.04)
  expect number(totals, "to_windward").is_near(vmg * 1852.0 / 36.0, 2.0)
  expect number(totals, "distance").is_near(vmg.abs() * 2.0 * 1852.0 / 36.0, 4.0)
  expect number(totals, "course_error") < 0.3
}

test "in standby only the electronics use the battery" {
  totals = report_on("START,315 AUTO RUN,30 STANDBY MARK RUN,90")
  expect field(totals, "battery_wh") == "0.050"
  expect field(totals, "rudder_travel") == "0.0"
  expect field(totals, "rudder_rms") == ""
}

test "a tack costs rudder movement and battery" {
  straight = report_on("START,315 VANE RUN,60")
  tacked = report_on("START,315 VANE TACK RUN,60")
  expect field(straight, "tacks") == "0" and field(tacked, "tacks") == "1"
  expect number(tacked, "rudder_travel") > number(straight, "rudder_travel") + 30.0
  expect number(tacked, "battery_wh") > number(straight, "battery_wh") + 0.03
}

expect field(report_on("START,90"), "vmg") == ""

test "the course error shows how far a damped pilot is from its wind angle" {
  totals =
    report_on("SET,WIND_DAMPING,600 SHIFT,600,10,0,20 START,300 ANGLE,60 RUN,610 MARK RUN,60")
  expect number(totals, "course_error").is_near(19.07, 0.1)
  expect field(totals, "distance") == "244.9"
  expect field(totals, "vmg") == "1.508"
  expect field(totals, "battery_wh") == "0.134"
}

test "the course error counts what the pilot gives up to avoid a gybe" {
  totals = report_on("START,200 HEADING,185 RUN,100 MARK RUN,60")
  expect number(totals, "course_error").is_near(5.06, 0.1)
}

test "a tack counts once, though a wave puts her back across the wind in it" {
  totals = report_on("WIND,0,8 WAVE,1,4,30 START,320 ANGLE,40 RUN,109.8 TACK RUN,120")
  expect field(totals, "tacks") == "1" and field(totals, "vmg") == "3.444"
}

test "a tack that she falls back from doesn't count" {
  totals =
    report_on("WIND,0,10 WAVE,1.8,6.2,38 SET,TURN_RATE,2 START,318 AUTO RUN,100 TACK RUN,600")
  expect field(totals, "tacks") == "0" and field(totals, "missed_tacks") == "1"
}

test "a tack counts when she's over 20 degrees onto the new side, even after a mark" {
  var client = sailing("START,315 ANGLE,45 RUN,30 TACK")
  expect alarms(edit client, "RUN,7.5").is_empty()
  expect shows(status(edit client), "tack=PORT wind_angle=-3.8")
  expect shows(report(edit client), "tacks=0")

  expect alarms(edit client, "{each("", "MARK")} RUN,2.5").is_empty()
  expect shows(status(edit client), "wind_angle=-22.5")
  expect shows(report(edit client), "tacks=1")
}

// Counts the times that she gets over `limit` off the wind on a new side, other than by a gybe.
fn shown_tacks(states: [Text], limit: F64) -> F64 {
  var side = field(states[0], "tack"), count = 0.0
  for at in 1..states.size {
    tack = field(states[at], "tack")
    angle = number(states[at], "wind_angle").abs()
    if tack != field(states[at - 1], "tack") and angle >= 90.0 { side = tack }
    if tack != side and angle > limit {
      side = tack
      count += 1.0
    }
  }

  count
}

// She tacks slowly, so that she often hangs head to wind. A `STATE` that shows exactly 20.0 may
// have been rounded from either side of it.
test "the tacks are those that an analyst would count from every step's state" (
  wind: Percent,
  swells: Sea,
  events: Events,
) {
  sea = each(waves(swells), "WAVE,1,4,30", "WAVE,1.8,6.2,38")
  var client = sailing("WIND,0,{6 + wind / 10} {sea} SET,TURN_RATE,{each(2, 4, 8)}")
  var replies = play(edit client, "START,320 STATUS VANE TACK RUN,40,0.1")
  for event in rough(events) { replies.append(watch(edit client, event)) }

  states = replies.filter(reply => reply.starts_with("STATE"))
  tacks = number(report(edit client), "tacks")
  expect shown_tacks(states, 20.01) <= tacks <= shown_tacks(states, 19.99)
}

// Returns how far a `STATE` shows the boat to be from her target, or none in standby.
fn shown_gap(state: Str) -> F64? {
  real = match field(state, "mode") {
    "COMPASS" => number(state, "heading")
    "WIND" => number(state, "wind_angle")
    else => return none
  }

  gap = (real - number(state, "target")).abs()
  min(gap, 360.0 - gap)
}

test "the course error is what an analyst would work out from every step's state" (
  start: Bearing,
  wind: Percent,
  damping: Percent,
  has_waves: Bool,
  wind_resume: Bool,
  events: Events,
) {
  var client = sailing("WIND,0,{3 + wind / 5} GUST,5,30,2,15 SET,WIND_DAMPING,{damping * 6}")
  if wind_resume { _ = play(edit client, "SET,WIND_RESUME,ON") }
  if has_waves { _ = play(edit client, "WAVE,1.5,7,0") }
  _ = play(edit client, "START,{start} {each("AUTO", "VANE")}")

  var gaps = List<F64>()
  for event in rough(events) + [:act(:run(10))] {
    for reply in watch(edit client, event) {
      if reply.starts_with("STATE") and shown_gap(reply) is some(gap) { gaps.push(gap) }
      if hold_in(reply) is some(hold) { _ = say(edit client, "CONFIRM,{hold.number}") }
    }
  }

  totals = report(edit client)
  if gaps.is_empty() {
    expect field(totals, "course_error") == ""
  } else {
    // The report rounds to hundredths.
    expected = (gaps.sum(gap => gap * gap) / F64(gaps.size)).sqrt()
    expect number(totals, "course_error").is_near(expected, 0.00501)
  }
}
