// These tests order tacks and gybes while the pilot's two winds disagree, and judge by the report.
import ./analyst { field, number, play, report, sailing, say, shows, status }
import ./session { Session }
import ./voyage { Percent }

// What sets the damped wind apart from the real one, at around 100 seconds.
type Upset = short_sea | gust | shift

// She's from 40 to 165 degrees off the wind, and gets an order at between 95 and 115 seconds.
data Approach {
  upset: Upset,
  size: Percent,
  wind: Percent,
  depth: Percent,
  is_port: Bool,
  at: Percent,
}

fn Approach.angle(self) -> Int {
  (40 + @depth * 5 / 4) * if @is_port { -1 } else { 1 }
}

fn Approach.sail(self, order: Str) -> Session {
  weather = match @upset {
    :short_sea => "WAVE,1,3,{(345 + @size * 3 / 10) % 360} SET,WAVE_FILTER,OFF SET,WIND_DAMPING,0"
    :gust => "GUST,95,40,0,{@size * 3 / 5 - 30} SET,WIND_DAMPING,{each(8, 600)}"
    :shift => "SHIFT,40,60,0,{@size - 50} SET,WIND_DAMPING,600"
  }

  start = (360 - @angle()) % 360
  sailing("WIND,0,{8 + @wind / 10} {weather} START,{start} {order} RUN,{95 + @at / 5} MARK")
}

// Returns the report from the step of the first tack, missed tack or gybe, or after five minutes.
fn first_turn(edit client: Session) -> Text {
  var totals = ""
  for _ in 0..3000 {
    totals = report(edit client, "RUN,0.1")
    if ["tacks", "missed_tacks", "gybes"].any(name => field(totals, name) != "0") { break }
  }

  totals
}

test "whatever the weather and the damping, a tack is made by the bow or else missed" (
  approach: Approach,
) {
  var client = approach.sail(each("ANGLE,{approach.angle()}", "AUTO"))
  expect say(edit client, "TACK") == "OK"
  totals = first_turn(edit client)
  expect number(totals, "tacks") + number(totals, "missed_tacks") == 1.0
  expect field(totals, "gybes") == "0"
}

test "whatever the weather and the damping, a confirmed gybe is made, and is no accident" (
  approach: Approach,
) {
  var client = approach.sail("ANGLE,{approach.angle()}")
  expect say(edit client, "GYBE") == "HELD,1,GYBE"
  _ = play(edit client, "CONFIRM,1")
  expect shows(first_turn(edit client), "tacks=0 gybes=1 accidental_gybes=0 missed_tacks=0")
}

// The dropout begins within 20 seconds of the order, and lasts for 3 to 13.
test "a dropout doesn't change the way round of a tack or a gybe" (
  depth: Percent,
  delay: Percent,
  length: Percent,
) {
  angle = (45 + depth * 6 / 5) * each(1, -1)
  var client = sailing("SET,WIND_RESUME,ON DROPOUT,{30 + delay / 5},{3 + length / 10}")
  _ = play(edit client, "START,{(360 - angle) % 360} ANGLE,{angle} RUN,30")
  (order, counts) = each(("TACK", "tacks=1 gybes=0"), ("GYBE", "tacks=0 gybes=1"))
  if say(edit client, order) != "OK" { _ = play(edit client, "CONFIRM,1") }

  expect number(status(edit client, "RUN,200"), "wind_angle").is_near(F64(-angle), 1.0)
  expect shows(report(edit client), "{counts} accidental_gybes=0 missed_tacks=0")
}
