import ./analyst { field, hold_in, number, play, report, sailing, say, status }
import ./session { Session }
import ./tuning { Setting }
import ./voyage {
  Act, Bearing, Event, Events, Percent, gentle, gradual_shift_seconds, on_or_off, time_to_stop,
}

expect sail_angle(-177, :starboard) == 183
expect sail_angle(-177, :port) == -177
expect sail_angle(-3, :starboard) == -3

expect is_gybe(150, -30) and is_gybe(-150, 30) and not is_gybe(150, -29.99)

test "a turn stops ten degrees short of dead downwind" {
  expect safe_turn(150, -15, false) == -15
  expect safe_turn(150, -60, false) == -20
  expect safe_turn(150, 340, false) == 320
  expect safe_turn(-183, 0, false) == -13
}

test "a gybe goes far enough to swing the boom" {
  expect safe_turn(150, -60, true) == -60
  expect safe_turn(150, -31, true) == -40
  expect safe_turn(-150, 30, true) == 40
}

test "the rudder is overruled only near a gybe" {
  expect safe_rudder(160, :starboard, -10, -20) == -20
  expect safe_rudder(173, :starboard, 0, -20) == -6
  expect safe_rudder(160, :starboard, -20, -20) == 15
  expect safe_rudder(-178, :port, -20, 5) == -9
  expect safe_rudder(-178, :port, 0, -25) == -25
}

// Judges each gybe by the simulated boom and by what the client has sent and seen.
type Lookout {
  state: Text,
  seen_wind_from: F64 = 0.0,  // the real wind when the pilot last had one
  held: Text = "1",
  is_confirmed: Bool = false,
  is_running_blind: Bool = false,
  excused_until: F64 = 0.0,
  shifting_until: F64 = 0.0,
}

fn Lookout.excuse_for(edit self, seconds: F64) {
  @excused_until = max(@excused_until, number(@state, "time") + seconds)
}

fn Lookout.sail(edit self, edit client: Session, seconds: Int) {
  for state in play(edit client, "RUN,{seconds},0.5") {
    if state.starts_with("ALARM") { continue }
    before = replace(edit @state, state)

    // The pilot can't allow for a shift that came in a dropout.
    wind_from = number(state, "wind_from")
    has_shifted = angles.signed(wind_from - @seen_wind_from).abs() > 3.0
    if has_shifted or @is_running_blind { @excuse_for(time_to_stop) }
    if field(state, "alarm") != "NO_WIND" {
      @seen_wind_from = wind_from
      @is_running_blind = false
    }

    has_swung = field(state, "tack") != field(before, "tack")
    has_gybed = has_swung and number(state, "wind_angle").abs() > 90.0
    is_excused = field(state, "mode") == "STANDBY" or number(state, "time") <= @excused_until
    expect not has_gybed or @is_confirmed or is_excused
    if has_gybed { @is_confirmed = false }
  }
}

fn Lookout.order(edit self, edit client: Session, fields: Str) {
  answer = say(edit client, fields)
  if hold_in(answer) is some(hold) { @held = hold.number }
  if answer != "OK" { return }

  // An order may come too late to stop a gybe that she was free to make.
  was_free = @is_confirmed or @is_running_blind or field(@state, "mode") == "STANDBY"
  if was_free and number(@state, "wind_angle").abs() > 135.0 { @excuse_for(time_to_stop) }
  @is_confirmed = fields.starts_with("CONFIRM")

  // Without the wind, the pilot holds even a heading that's dead downwind, if it's told to.
  state = status(edit client)
  @is_running_blind = field(state, "alarm") == "NO_WIND"
    and field(state, "mode") == "COMPASS"
    and angles.signed(number(state, "target") - @seen_wind_from).abs() > 172.0
}

fn Lookout.make(edit self, edit client: Session, event: Event) {
  fields = event.fields(@state, @held)
  match event {
    :act(:run(seconds)) => @sail(edit client, 1 + seconds / 2)
    :act(:set(_, _)) | :dropout(_) => _ = play(edit client, fields)
    :gradual_shift(size) => if number(@state, "time") >= @shifting_until {
      _ = play(edit client, fields)
      @shifting_until = number(@state, "time") + F64(gradual_shift_seconds(size))
    }
    else => @order(edit client, fields)
  }

  @sail(edit client, 2)
}

// Drawn events seldom bring her near a gybe by themselves, so most voyages open with some that do.
test "each gybe has its own confirmation, through dropouts, shifts and standby" (
  start: Bearing,
  wind: Percent,
  has_waves: Bool,
  wind_resume: Bool,
  settings: List<(Setting, Percent)>,
  events: Events,
) {
  var client = sailing("WIND,0,{3 + wind / 3} SET,WIND_RESUME,{on_or_off(wind_resume)}")
  if has_waves { _ = play(edit client, "WAVE,1.5,7,0 WAVE,0.6,5,15") }
  _ = play(edit client, each("", "SET,GAIN,10 SET,COUNTER_RUDDER,0"))
  for (setting, share) in settings { _ = play(edit client, Act.set(setting, share).fields()) }
  _ = play(edit client, "START,{start}")

  var lookout = Lookout { state: status(edit client) }
  opening: List<Event> = each(
    [],
    [:bear_away, :dropout(61)],
    [:bear_away, :act(:run(40)), :gradual_shift(each(0, 100))],
    [:act(:gybe), :confirm],
    [:act(:gybe), :confirm, :bear_away, :gradual_shift(each(0, 100))],
    [:dropout(61), :act(:run(2)), :act(:turn(each(60, 300)))],
  )
  lookout.make(edit client, :act(:auto))
  for event in opening + gentle(events) { lookout.make(edit client, event) }
  lookout.sail(edit client, 40)
}

// The helm may be too late to stop one gybe, but nothing calls for a second. She sails in a steady
// wind, which the pilot has either lost or never had.
test "a turn that's called off in a dropout gybes her once at most" (
  wind: Percent,
  pace: Percent,
  depth: Percent,
) {
  side = each(1, -1)
  var client = sailing("WIND,0,{6 + wind / 4} SET,TURN_RATE,{8 + pace / 8} SET,GAIN,{each(1, 3)}")
  _ = play(edit client, "DROPOUT,{each(0, 1)},1000 START,{180 - 70 * side} AUTO RUN,10")
  expect say(edit client, "TURN,{150 * side}") == "HELD,1,NO_WIND"
  _ = play(edit client, "CONFIRM,1")
  while number(status(edit client), "wind_angle").abs() < F64(150 + depth / 4) {
    _ = play(edit client, "RUN,0.1")
  }

  expect number(report(edit client, "AUTO RUN,60"), "gybes") <= 1.0
}
