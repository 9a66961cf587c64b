// A tack goes by the bow and a gybe by the stern, even while the pilot's two winds disagree.
import ../analyst { field, number, outcome, play, report, sailing, say, shows, status }
import ../session { Session }
import ../voyage { Percent, undamped }

test "a tack from a dead run goes all the way round" {
  var client = sailing("WAVE,1.5,6,40 START,179 RUN,0.5 TACK RUN,120")
  expect shows(report(edit client), "tacks=1 gybes=0")
  expect shows(status(edit client), "tack=STARBOARD")
}

test "a gybe from close-hauled goes the long way round" {
  var client = sailing("START,315 VANE")
  expect say(edit client, "GYBE") == "HELD,1,GYBE"
  _ = play(edit client, "CONFIRM,1")
  expect outcome(edit client) == "gybe 45"
  expect field(status(edit client), "target") == "-45.0"
}

test "an undamped tack is made by the bow" {
  var client = sailing("WAVE,1,3,0 {undamped} START,240 ANGLE,120 RUN,129")
  expect shows(status(edit client, "TACK RUN,600"), "tack=PORT target=-120.0")
  expect shows(report(edit client), "tacks=1 gybes=0")
}

test "an undamped tack isn't held as a gybe" {
  var client = sailing("WIND,0,8 WAVE,1,3,345 {undamped} START,315 ANGLE,45 RUN,123")
  expect say(edit client, each("TACK", "ANGLE,-45", "TURN,90")) == "OK"
  expect shows(status(edit client), "target=-45.0")
}

test "a tack by compass is made, though the damped wind would leave her short or gybe her" {
  script = each(
    "WAVE,1,3,0 {undamped} START,300 AUTO RUN,100.5",
    "SET,WIND_DAMPING,600 SHIFT,600,20,0,70 START,300 AUTO RUN,620",
    "SET,WIND_DAMPING,600 SHIFT,600,20,0,-30 START,190 AUTO RUN,620",
  )
  var client = sailing(script)
  expect shows(status(edit client, "TACK RUN,90"), "tack=PORT alarm=NONE")
  expect shows(report(edit client), "tacks=1 gybes=0")
}

// What sets the damped wind apart from the real one, at around 100 seconds.
type Upset = short_sea | gust | shift

// She's from 40 to 165 degrees off the wind, and gets an order at between 95 and 115 seconds.
data Approach {
  upset: Upset,
  size: Percent,
  wind: Percent,
  depth: Percent,
  is_port: Bool,
  at: Percent,
}

fn Approach.angle(self) -> Int {
  (40 + @depth * 5 / 4) * if @is_port { -1 } else { 1 }
}

fn Approach.sail(self, order: Str) -> Session {
  weather = match @upset {
    :short_sea => "WAVE,1,3,{(345 + @size * 3 / 10) % 360} SET,WAVE_FILTER,OFF SET,WIND_DAMPING,0"
    :gust => "GUST,95,40,0,{@size * 3 / 5 - 30} SET,WIND_DAMPING,{each(8, 600)}"
    :shift => "SHIFT,40,60,0,{@size - 50} SET,WIND_DAMPING,600"
  }

  start = (360 - @angle()) % 360
  sailing("WIND,0,{8 + @wind / 10} {weather} START,{start} {order} RUN,{95 + @at / 5} MARK")
}

// Returns the report from the step of the first tack, missed tack or gybe, or after five minutes.
fn first_turn(edit client: Session) -> Text {
  var totals = ""
  for _ in 0..3000 {
    totals = report(edit client, "RUN,0.1")
    if ["tacks", "missed_tacks", "gybes"].any(name => field(totals, name) != "0") { break }
  }

  totals
}

test "whatever the weather and the damping, a tack is made by the bow or else missed" (
  approach: Approach,
) {
  var client = approach.sail(each("ANGLE,{approach.angle()}", "AUTO"))
  expect say(edit client, "TACK") == "OK"
  totals = first_turn(edit client)
  expect number(totals, "tacks") + number(totals, "missed_tacks") == 1.0
  expect field(totals, "gybes") == "0"
}

test "whatever the weather and the damping, a confirmed gybe is made, and is no accident" (
  approach: Approach,
) {
  var client = approach.sail("ANGLE,{approach.angle()}")
  expect say(edit client, "GYBE") == "HELD,1,GYBE"
  _ = play(edit client, "CONFIRM,1")
  expect shows(first_turn(edit client), "tacks=0 gybes=1 accidental_gybes=0 missed_tacks=0")
}

// The dropout begins within 20 seconds of the order, and lasts for 3 to 13.
test "a dropout doesn't change the way round of a tack or a gybe" (
  depth: Percent,
  delay: Percent,
  length: Percent,
) {
  angle = (45 + depth * 6 / 5) * each(1, -1)
  var client = sailing("SET,WIND_RESUME,ON DROPOUT,{30 + delay / 5},{3 + length / 10}")
  _ = play(edit client, "START,{(360 - angle) % 360} ANGLE,{angle} RUN,30")
  (order, counts) = each(("TACK", "tacks=1 gybes=0"), ("GYBE", "tacks=0 gybes=1"))
  if say(edit client, order) != "OK" { _ = play(edit client, "CONFIRM,1") }

  expect number(status(edit client, "RUN,200"), "wind_angle").is_near(F64(-angle), 1.0)
  expect shows(report(edit client), "{counts} accidental_gybes=0 missed_tacks=0")
}
