import ./analyst { field, number, play, report, sailing, status }
import ./voyage { Bearing, Percent, Sea, waves }

fn level_readings(heading: F64, speed: F64, masthead: Vec2<F64>?) -> Readings {
  Readings {
    heading,
    turn_rate: 0.0,
    speed,
    roll: 0.0,
    roll_rate: 0.0,
    pitch: 0.0,
    pitch_rate: 0.0,
    rudder: 0.0,
    tack: :starboard,
    masthead,
  }
}

test "the boat's own speed and heel are taken out of the wind" {
  // Heading east at 6 knots, 8 knots from the south feels like 6 from ahead and 8 from starboard.
  (roll, across) = each((0.0, 8.0), (-60.0, 4.0))
  var tracker = TrueWind.new()
  tracker.observe(Readings { ..level_readings(90.0, 6.0, vec2(6.0, across)), roll }, Tuning {})
  wind = tracker.estimate()?.damped else panic("no wind")
  expect wind.from.is_near(180.0, 1e-9) and wind.speed.is_near(8.0, 1e-9)
}

test "the wind is stale after two seconds, and isn't remembered when the sensor returns" {
  var tracker = TrueWind.new()
  tracker.observe(level_readings(0.0, 0.0, vec2(10.0, 0.0)), Tuning {})
  for _ in 0..20 { tracker.observe(level_readings(0.0, 0.0, none), Tuning {}) }
  expect tracker.estimate() is not none
  tracker.observe(level_readings(0.0, 0.0, none), Tuning {})
  expect tracker.estimate() is none

  tracker.observe(level_readings(0.0, 0.0, vec2(0.0, 10.0)), Tuning {})
  expect tracker.estimate()?.damped.from == 90.0
}

test "the pilot has no wind in a calm or a dropout" {
  var client = sailing("{each("WIND,0,0.5", "DROPOUT,0,10")} START,90 RUN,5")
  expect field(status(edit client), "pilot_wind_from") == ""
}

test "a drifting boat in a seaway learns her mast's height, and finds the true wind" {
  var client = sailing("WIND,200,12 WAVE,1.5,6,200 WAVE,0.5,3.5,170 START,{each(0..4) * 90} RUN,90")
  for state in play(edit client, "RUN,60,0.7") {
    expect number(state, "mast_height").is_near(18.0, 0.2)
    expect number(state, "pilot_wind_from").is_near(200.0, 0.2)
    expect number(state, "pilot_wind_speed").is_near(12.0, 0.15)
  }
}

test "the first second of waves is enough to stop them bending the wind" {
  var client = sailing("WIND,20,12 WAVE,1.5,6,0 WAVE,0.5,3.5,30 SET,WIND_DAMPING,0 START,290 AUTO")
  for state in play(edit client, "RUN,10,1") {
    expect number(state, "pilot_wind_from").is_near(20.0, 0.5)
  }
}

// The sensor sends one reading in every 2.1 seconds, so it never goes stale.
test "a sensor that keeps cutting out doesn't hide a shift toward the stern" {
  dropouts = List.filled_by(60, at => "DROPOUT,{(10.0 + 2.1 * F64(at)).to_fixed(1)},2").join(" ")
  var client = sailing("{dropouts} SHIFT,30,40,0,-40 START,160 AUTO RUN,120")
  expect field(report(edit client), "gybes") == "0"
  expect number(status(edit client), "pilot_wind_from").is_near(320.0, 0.5)
}

// Both are in steps of 0.1 seconds, so no silence is long enough for the sensor to go stale.
type Silence = Int where 1 <= it <= 20
type Burst = Int where 1 <= it <= 3

// The shift moves by 3.2 degrees at most in the longest silence.
test "short dropouts put the pilot's wind out by little more than it shifts in one of them" (
  silence: Silence,
  burst: Burst,
  damping: Percent,
  start: Bearing,
  swells: Sea,
) {
  setup = "{waves(swells)} SET,WIND_DAMPING,{damping / 4} SHIFT,60,40,0,{each(-40, 40)}"
  var sound = sailing(setup), faulty = sailing(setup)
  for at in 0..1200 / (silence + burst) {
    from = 1 + at * (silence + burst)
    _ = play(edit faulty, "DROPOUT,{from / 10}.{from % 10},{silence / 10}.{silence % 10}")
  }

  _ = play(edit sound, "START,{start} AUTO RUN,60")
  _ = play(edit faulty, "START,{start} AUTO RUN,60")
  for _ in 0..60 {
    _ = play(edit sound, "RUN,1")
    _ = play(edit faulty, "RUN,1")
    expected = number(status(edit sound), "pilot_wind_from")
    expect angles.signed(number(status(edit faulty), "pilot_wind_from") - expected).abs() <= 5.0
  }
}

test "a tack teaches the mast's height too" {
  var client = sailing("START,315 ANGLE,45 RUN,30 TACK RUN,60")
  expect field(status(edit client), "mast_height") == "12.1"
}

test "a dropout that raises the alarm throws away the damping" {
  var client = sailing("WIND,0,14 GUST,700,30,0,20 DROPOUT,710,3 SET,WIND_RESUME,ON")
  _ = play(edit client, "SET,WIND_DAMPING,600 START,318 ANGLE,42 RUN,709")
  expect field(status(edit client), "pilot_wind_from") == "0.1"
  expect field(status(edit client, "RUN,5"), "pilot_wind_from") == "19.7"
}

test "a damping that's longer than the trial so far isn't applied in full" {
  var client = sailing("WIND,0,14 SHIFT,60,30,0,20 START,318 ANGLE,42 RUN,300")
  replies = play(edit client, "SWEEP,MOST,vmg,WIND_DAMPING,120,300,600")
  expect replies[..3].map(result => field(result, "vmg")) == ["4.713", "4.671", "4.671"]
  expect replies[3..] == ["RANKING,1,2,3"]
}
