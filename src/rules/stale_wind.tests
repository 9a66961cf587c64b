// Without the wind, the pilot holds a compass heading and raises an alarm.
import ../analyst { field, is_heading, number, outcome, play, sailing, say, send, shows, status }
import ../voyage { Act, Bearing, Percent, Sea, waves }

test "the alarm is raised when the wind goes stale, and cleared when it returns" {
  var client = sailing("DROPOUT,10,20 START,90 AUTO")
  replies = play(edit client, "RUN,20 RUN,20")
  expect replies.size == 4
  expect replies[0] == "ALARM,time=12.0,alarm=NO_WIND"
  expect field(replies[1], "alarm") == "NO_WIND"
  expect replies[2] == "ALARM,time=30.0,alarm=NONE"
}

test "a trial that starts without wind raises the alarm at once" {
  var client = sailing("DROPOUT,0,10")
  expect play(edit client, "START,90") == ["ALARM,time=0.0,alarm=NO_WIND"]
}

test "stale wind leaves the pilot on its heading, even after the sensor returns" {
  var client = sailing("DROPOUT,10,120 SHIFT,20,20,0,20 START,310 VANE")
  expect outcome(edit client) == "310"
  state = status(edit client)
  expect field(state, "mode") == "COMPASS" and field(state, "alarm") == "NO_WIND"
  expect say(edit client, each("VANE", "ANGLE,50", "TACK", "GYBE")) == "ERROR,NO_WIND"

  expect outcome(edit client) == "310"
  expect field(status(edit client), "alarm") == "NONE"
}

test "a tack is finished by compass if the wind goes stale in it" {
  var client = sailing("SET,DEADBAND,0 DROPOUT,3,1000 START,{each(315, 240)} VANE")
  expected = "tack {360.0 - number(status(edit client), "heading")}"
  _ = play(edit client, "TACK")
  expect outcome(edit client) == expected
}

test "a shift that tacks her in a dropout doesn't change the heading that's held" {
  var client = sailing("DROPOUT,1,1000 SHIFT,20,1,0,-100 START,315 AUTO RUN,10")
  states = play(edit client, "RUN,60,0.1")
  expect states.any(state => shows(state, "tack=PORT"))
  expect states.all(state => shows(state, "target=315.0"))
}

test "a pilot that never had the wind doesn't take a slow tack in waves for a gybe" {
  var client =
    sailing("WIND,0,3 WAVE,1.46,6.1,8 DROPOUT,0,9999 GUST,10,30,0,16 START,310 AUTO RUN,10")
  expect say(edit client, "TURN,100") == "HELD,1,NO_WIND"
  _ = play(edit client, "CONFIRM,1 RUN,100")
  expect shows(status(edit client), "target=50.0")
}

test "the wind that was lost doesn't keep the pilot from a heading that's confirmed" {
  heading = each(174, 179, 183, 220)
  var client = sailing("DROPOUT,5,1000 START,150 AUTO RUN,10")
  expect say(edit client, "HEADING,{heading}") == "HELD,1,NO_WIND"
  _ = play(edit client, "CONFIRM,1 RUN,120")
  expect is_heading(status(edit client), F64(heading), 0.5)
}

// These are in steps of 0.1 seconds, so that many are within a step or two of the limit.
data Gap { start: u8, length: Percent }
type Gaps = List<Gap> where it.size <= 5
type Orders = List<Act> where it.size <= 7

fn tenths(steps: Int) -> Text { "{steps / 10}.{steps % 10}" }

// A pilot that has yet to hear from the sensor has no wind either.
fn is_stale(gaps: Gaps, step: Int) -> Bool {
  for earlier in max(step - 20, 0)..=step {
    if not gaps.any(gap => Int(gap.start) <= earlier <= Int(gap.start) + gap.length) {
      return false
    }
  }

  true
}

test "the alarm lasts just as long as the wind is stale, and the pilot keeps one heading" (
  start: Bearing,
  wind: Percent,
  swells: Sea,
  gaps: Gaps,
  orders: Orders,
) {
  var client = sailing("WIND,0,{10 + wind / 5} SHIFT,0,30,0,15 {waves(swells)}")
  for gap in gaps {
    _ = play(edit client, "DROPOUT,{tenths(gap.start)},{tenths(gap.length + 1)}")
  }

  var replies = play(edit client, "START,{start} AUTO") + send(edit client, "VANE")
  for at in 0..8 {
    replies.append(play(edit client, "RUN,5,0.1"))
    if orders.get(at) is some(order) and order is not :run(_) {
      replies.append(send(edit client, order.fields()))
    }
  }

  var step = 0, announced = "NONE", kept: Text? = none
  for reply in replies {
    if reply.starts_with("ALARM") { announced = field(reply, "alarm") }
    if reply == "OK" { kept = none }  // `AUTO` may stop her where she is.
    if not reply.starts_with("STATE") { continue }

    step += 1
    expect field(reply, "alarm") == announced
    expect (announced == "NO_WIND") == is_stale(gaps, step)
    if announced == "NO_WIND" {
      expect field(reply, "mode") == "COMPASS"
      expect kept is none or kept == field(reply, "target")
    }

    kept = if announced == "NO_WIND" { field(reply, "target") } else { none }
  }

  expect step == 400
}
