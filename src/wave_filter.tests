import ./analyst { field, number, play, report, report_on, sailing, status }
import ./voyage { Bearing, Percent, Sea, Swell, waves }
import ./angles

const regular_sea = "WAVE,1.5,6,0"
const confused_sea = "WAVE,1.5,7,0 WAVE,0.8,5,15 WAVE,0.4,3.5,340"

test "the pilot learns how often the boat meets the waves" {
  // Waves of 6 s travel at 18.2 knots. The boat makes 4.8 toward them, or 6.15 away from them.
  (heading, period) = each((315, 6.0 * 18.2 / (18.2 + 4.8)), (210, 6.0 * 18.2 / (18.2 - 6.15)))
  var client = sailing("{regular_sea} START,{heading} AUTO RUN,120")
  expect number(status(edit client), "wave_period").is_near(period, 0.3)
}

test "a flat sea has no period" {
  var client = sailing("GUST,0,10,10,10 START,315 AUTO TACK RUN,30")
  expect field(status(edit client), "wave_period") == ""
}

test "ignoring the waves saves rudder and battery, and holds the course about as well" {
  (sea, saving) = each((regular_sea, 8.0), (confused_sea, 2.0))
  heading = each(315, 290, 235, 210)

  // She has two minutes in which to learn, and then sails for five.
  trial = "{sea} START,{heading} VANE RUN,120 MARK RUN,300"
  on = report_on("SET,WAVE_FILTER,ON {trial}")
  off = report_on("SET,WAVE_FILTER,OFF {trial}")
  expect number(on, "rudder_travel") < number(off, "rudder_travel") / saving
  expect number(on, "battery_wh") < number(off, "battery_wh")
  expect number(on, "course_error") < number(off, "course_error") + 0.6
}

test "a real shift is followed in a seaway" {
  shift = each(-10.0, 10.0)
  var client = sailing("{confused_sea} SHIFT,120,5,0,{shift} START,310 AUTO ANGLE,50 RUN,160")
  headings = play(edit client, "RUN,30,0.1").map(state => number(state, "heading"))
  expect (headings.sum() / F64(headings.size)).is_near(310.0 + shift, 1.0)
}

test "a boat that keeps pace with the waves doesn't start to weave" {
  (weather, angle) = each(
    ("WIND,63,25 WAVE,0.49,4,122 SHIFT,120,12,0,-7 START,297", 126),
    ("WIND,0,29 WAVE,0.61,3.5,55 START,236", 124),
    ("WIND,0,27 WAVE,0.4,3.5,48 START,234", 126),
  )
  var client = sailing("{weather} ANGLE,{angle} RUN,180 MARK RUN,300")
  expect number(report(edit client), "course_error") < 2.5
}

test "a faster boat doesn't weave in a following sea" {
  var client = sailing("POLAR,20,38,10.7,60,12.5,90,14.4,120,16.8,150,15.6,180,12.9")
  _ = play(edit client, "WIND,0,30 WAVE,2.15,8.3,27 START,236 VANE RUN,120 MARK RUN,300")
  expect number(report(edit client), "course_error") < 2.5
}

// Any wind of 6 to 26 knots, and any course from close-hauled to a broad reach.
data Leg { wind_from: Bearing, strength: Percent, depth: Percent, is_on_port: Bool }

fn Leg.angle(self) -> Int {
  (45 + @depth * 105 / 100) * if @is_on_port { -1 } else { 1 }
}

fn Leg.script(self, swells: Sea) -> Text {
  weather = "WIND,{@wind_from},{6 + @strength / 5} {waves(swells, @wind_from)}"
  "{weather} START,{(@wind_from - @angle()).floor_mod(360)} ANGLE,{@angle()}"
}

// The shift is of up to 40 degrees either way, and builds over 10 to 60 seconds. With no damping,
// only what the pilot has learned can keep the waves out of its wind, and a gentle swell takes
// minutes to teach it.
test "a shift is followed on any course and in any sea, and the waves aren't taken for one" (
  leg: Leg,
  swells: Sea,
  size: Percent,
  pace: Percent,
) {
  length = 10 + pace / 2
  veer = size * 4 / 5 - 40
  shift = "SHIFT,300,{length},0,{veer}"
  var client =
    sailing("SET,WIND_DAMPING,{each(0, 8)} {shift} {leg.script(swells)} RUN,{345 + length}")
  states = play(edit client, "RUN,90,0.5")
  for state in states {
    expect angles.signed(number(state, "pilot_wind_from") - number(state, "wind_from")).abs() <= 1.0
  }

  // A quick shift that goes right round her stern can gybe her, and the pilot doesn't gybe back.
  is_gybed =
    (leg.angle() + veer).abs() > 180 and (field(states[0], "tack") == "PORT") != leg.is_on_port
  expected = if is_gybed { -170 * leg.angle().sign() } else { leg.angle() }
  mean = states.sum(state => number(state, "wind_angle")) / F64(states.size)
  expect mean.is_near(F64(expected), 2.0)
}

test "the rudder doesn't chase any one train of waves, on any course" (leg: Leg, swell: Swell) {
  trial = "{leg.script([swell])} RUN,120 MARK RUN,60"
  calm = report_on(trial)
  busy = report_on("SET,WAVE_FILTER,OFF {trial}")

  // A sea on the beam doesn't pitch her, so it has no rhythm to learn, but it hardly turns her
  // either.
  expect number(calm, "rudder_travel") < number(busy, "rudder_travel") / 8.0 + 25.0
  expect number(calm, "course_error") < number(busy, "course_error") + 1.5
}

// The client supplies the table, so the boat may be up to twice as fast as the usual one.
test "the filter doesn't weave a boat off her course, whatever her speed" (
  pace: Percent,
  leg: Leg,
  swell: Swell,
) {
  row = [(38, 7.1), (60, 8.3), (90, 9.6), (120, 11.2), (150, 10.4), (180, 8.6)].map(
    ((angle, speed)) => "{angle},{(speed * (1.0 + F64(pace) / 100.0)).to_fixed(1)}"
  )
  trial = "POLAR,20,{row.join(",")} {leg.script([swell])} RUN,120 MARK RUN,180"
  expect number(report_on(trial), "course_error")
    < number(report_on("SET,WAVE_FILTER,OFF {trial}"), "course_error") + 5.0
}
