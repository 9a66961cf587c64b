// Without permission, the pilot keeps her stern off the wind, and doesn't gybe back after an
// accident.
import ../analyst {
  field, hold_in, is_heading, number, outcome, play, report, sailing, say, shows, status,
}
import ../angles
import ../session { Session }
import ../tuning { Setting }
import ../voyage {
  Act, Bearing, Event, Events, Percent, gentle, gradual_shift_seconds, on_or_off, time_to_stop,
}

fn stays_on(tack: Str, replies: [Text]) -> Bool {
  replies.all(state => state.starts_with("ALARM") or field(state, "tack") == tack)
}

test "a target of 179 is no gybe, and is sailed at 170 on her own side" {
  var client = sailing("START,210 ANGLE,150 RUN,30")
  end = status(edit client, "ANGLE,179 RUN,120")
  expect shows(end, "tack=STARBOARD wind_angle=170.1 alarm=GYBE_RISK")
  expect shows(report(edit client), "gybes=0")
}

test "a turn that a shift makes into a gybe stops short" {
  var client = sailing("SHIFT,0,5,0,-40 START,60 HEADING,165")
  expect outcome(edit client) == "130"
  expect field(status(edit client), "alarm") == "GYBE_RISK"
}

test "a sudden shift that leaves the boat by the lee is steered out of, without a gybe" {
  var client = sailing("START,195 AUTO RUN,10 WIND,18,12")
  expect outcome(edit client) == "208"
}

test "when the wind shifts toward the stern, the pilot leaves its heading rather than gybe" {
  var client = sailing("SHIFT,20,30,0,50 SHIFT,200,30,0,-50 START,200 AUTO")
  replies = play(edit client, "RUN,180,0.5")
  expect stays_on("STARBOARD", replies)
  expect replies.count(line => line.starts_with("ALARM")) == 1
  expect field(status(edit client), "alarm") == "GYBE_RISK"
  expect number(status(edit client), "wind_angle").is_near(170.0, 0.5)

  _ = play(edit client, "RUN,180")
  expect field(status(edit client), "alarm") == "NONE"
  expect is_heading(status(edit client), 200.0, 0.5)
}

test "losing the wind doesn't send the pilot back to a heading that would gybe" {
  var client = sailing("SHIFT,20,30,0,50 DROPOUT,150,1000 START,200 AUTO")
  expect stays_on("STARBOARD", play(edit client, "RUN,300,0.5"))
  expect is_heading(status(edit client), 50.0 + 190.0, 0.5)
}

test "settings that make the boat weave don't overshoot into a gybe" {
  var client = sailing("WIND,0,20 SET,GAIN,10 SET,COUNTER_RUDDER,0 SET,TRIM_TIME,2")
  _ = play(edit client, "SET,RUDDER_LIMIT,30 SET,TURN_RATE,20 START,{each(100, 120, 150)}")
  expect stays_on("PORT", play(edit client, "HEADING,171 RUN,120,0.5"))
}

test "settings that make the boat weave don't overshoot into a gybe in a dropout" {
  (script, tack) = each(
    ("WIND,0,9 SET,GAIN,10 SET,RUDDER_LIMIT,30 DROPOUT,2,99 START,163 TACK", "STARBOARD"),
    ("WIND,0,32 SET,TRIM_TIME,2 DROPOUT,2,99 START,317 HEADING,183", "STARBOARD"),
    ("WIND,0,20 SET,GAIN,10 SET,COUNTER_RUDDER,0 DROPOUT,1,99 START,120 HEADING,171", "PORT"),
  )
  var client = sailing("{script} RUN,90")
  expect field(status(edit client), "alarm") == "NO_WIND"
    and field(status(edit client), "tack") == tack
  expect field(report(edit client), "gybes") == "0"
}

test "a trim that's wound up doesn't push a slow boat into a gybe as the wind shifts" {
  var client = sailing("WIND,0,3 WAVE,1.5,7,0 WAVE,0.6,5,15 SHIFT,19,101,0,-50")
  _ = play(edit client, "SET,GAIN,0.1 SET,TRIM_TIME,2 SET,WIND_DAMPING,600 START,6 ANGLE,-178")
  expect field(report(edit client, "RUN,150"), "gybes") == "0"
}

test "a turn that's confirmed in a dropout doesn't overshoot into a gybe either" {
  var client = sailing("WIND,0,16 SET,GAIN,10 SET,COUNTER_RUDDER,0 SET,RUDDER_LIMIT,29")
  _ = play(edit client, "DROPOUT,2,99 START,38 AUTO RUN,8")
  expect say(edit client, "TURN,120") == "HELD,1,NO_WIND"
  expect field(report(edit client, "CONFIRM,1 RUN,60"), "gybes") == "0"
}

test "after an accidental gybe, the pilot doesn't gybe back" {
  var client = sailing("START,195 VANE RUN,10 WIND,45,12")
  expect outcome(edit client) == "gybe 215"
  expect field(status(edit client), "alarm") == "GYBE_RISK"
}

test "a pilot that never had the wind doesn't weave back across it after a gybe" {
  var client = sailing("WIND,0,30 SET,TURN_RATE,16 SET,GAIN,3 DROPOUT,0,1000 START,110 AUTO RUN,10")
  expect say(edit client, "TURN,150") == "HELD,1,NO_WIND"
  _ = play(edit client, "CONFIRM,1")
  while number(status(edit client), "heading") < 175.0 { _ = play(edit client, "RUN,0.1") }
  _ = play(edit client, "AUTO")
  expect outcome(edit client).starts_with("gybe 19")
}

test "after an accidental gybe in a dropout, the pilot doesn't gybe back" {
  var client = sailing("DROPOUT,{each(0, 1)},1000 START,120 AUTO RUN,10")
  expect say(edit client, "HEADING,260") == "HELD,1,NO_WIND"

  // This calls the gybe off too late to stop the boom.
  _ = play(edit client, "CONFIRM,1 RUN,8.2 AUTO")
  expect outcome(edit client).starts_with("gybe 19")
  expect shows(status(edit client), "mode=COMPASS alarm=NO_WIND tack=STARBOARD")
}

// The helm may be too late to stop one gybe, but nothing calls for a second. She sails in a steady
// wind, which the pilot has either lost or never had.
test "a turn that's called off in a dropout gybes her once at most" (
  wind: Percent,
  pace: Percent,
  depth: Percent,
) {
  side = each(1, -1)
  var client = sailing("WIND,0,{6 + wind / 4} SET,TURN_RATE,{8 + pace / 8} SET,GAIN,{each(1, 3)}")
  _ = play(edit client, "DROPOUT,{each(0, 1)},1000 START,{180 - 70 * side} AUTO RUN,10")
  expect say(edit client, "TURN,{150 * side}") == "HELD,1,NO_WIND"
  _ = play(edit client, "CONFIRM,1")
  while number(status(edit client), "wind_angle").abs() < F64(150 + depth / 4) {
    _ = play(edit client, "RUN,0.1")
  }

  expect number(report(edit client, "AUTO RUN,60"), "gybes") <= 1.0
}

// This judges by the simulated boom, and not by what the pilot believes.
test "no orders or settings gybe the boat without a confirmation" (
  start: Bearing,
  wind: Percent,
  has_waves: Bool,
  acts: List<Act>,
) {
  var client = sailing("WIND,0,{3 + wind / 3} GUST,20,30,2,10 GUST,90,30,2,-10")
  if has_waves { _ = play(edit client, "WAVE,1.5,7,0 WAVE,0.6,5,15") }
  _ = play(edit client, "START,{start} AUTO RUN,0.1")

  // A boat that starts within a wave's swing of dead downwind can gybe before the rudder bites.
  if 170 < start < 190 { _ = play(edit client, "RUN,15 MARK") }
  for act in acts {
    expect say(edit client, act.fields()) != "ERROR,BAD_FIELD"
    _ = play(edit client, "RUN,2")
  }

  expect field(report(edit client, "RUN,30"), "gybes") == "0"
}

// Judges each gybe by the simulated boom and by what the client has sent and seen.
type Lookout {
  state: Text,
  seen_wind_from: F64 = 0.0,  // the real wind when the pilot last had one
  held: Text = "1",
  is_confirmed: Bool = false,
  is_running_blind: Bool = false,
  excused_until: F64 = 0.0,
  shifting_until: F64 = 0.0,
}

fn Lookout.excuse_for(edit self, seconds: F64) {
  @excused_until = max(@excused_until, number(@state, "time") + seconds)
}

fn Lookout.sail(edit self, edit client: Session, seconds: Int) {
  for state in play(edit client, "RUN,{seconds},0.5") {
    if state.starts_with("ALARM") { continue }
    before = replace(edit @state, state)

    // The pilot can't allow for a shift that came in a dropout.
    wind_from = number(state, "wind_from")
    has_shifted = angles.signed(wind_from - @seen_wind_from).abs() > 3.0
    if has_shifted or @is_running_blind { @excuse_for(time_to_stop) }
    if field(state, "alarm") != "NO_WIND" {
      @seen_wind_from = wind_from
      @is_running_blind = false
    }

    has_swung = field(state, "tack") != field(before, "tack")
    has_gybed = has_swung and number(state, "wind_angle").abs() > 90.0
    is_excused = field(state, "mode") == "STANDBY" or number(state, "time") <= @excused_until
    expect not has_gybed or @is_confirmed or is_excused
    if has_gybed { @is_confirmed = false }
  }
}

fn Lookout.order(edit self, edit client: Session, fields: Str) {
  answer = say(edit client, fields)
  if hold_in(answer) is some(hold) { @held = hold.number }
  if answer != "OK" { return }

  // An order may come too late to stop a gybe that she was free to make.
  was_free = @is_confirmed or @is_running_blind or field(@state, "mode") == "STANDBY"
  if was_free and number(@state, "wind_angle").abs() > 135.0 { @excuse_for(time_to_stop) }
  @is_confirmed = fields.starts_with("CONFIRM")

  // Without the wind, the pilot holds even a heading that's dead downwind, if it's told to.
  state = status(edit client)
  @is_running_blind = field(state, "alarm") == "NO_WIND"
    and field(state, "mode") == "COMPASS"
    and angles.signed(number(state, "target") - @seen_wind_from).abs() > 172.0
}

fn Lookout.make(edit self, edit client: Session, event: Event) {
  fields = event.fields(@state, @held)
  match event {
    :act(:run(seconds)) => @sail(edit client, 1 + seconds / 2)
    :act(:set(_, _)) | :dropout(_) => _ = play(edit client, fields)
    :gradual_shift(size) => if number(@state, "time") >= @shifting_until {
      _ = play(edit client, fields)
      @shifting_until = number(@state, "time") + F64(gradual_shift_seconds(size))
    }
    else => @order(edit client, fields)
  }

  @sail(edit client, 2)
}

// Drawn events seldom bring her near a gybe by themselves, so most voyages open with some that do.
test "each gybe has its own confirmation, through dropouts, shifts and standby" (
  start: Bearing,
  wind: Percent,
  has_waves: Bool,
  wind_resume: Bool,
  settings: List<(Setting, Percent)>,
  events: Events,
) {
  var client = sailing("WIND,0,{3 + wind / 3} SET,WIND_RESUME,{on_or_off(wind_resume)}")
  if has_waves { _ = play(edit client, "WAVE,1.5,7,0 WAVE,0.6,5,15") }
  _ = play(edit client, each("", "SET,GAIN,10 SET,COUNTER_RUDDER,0"))
  for (setting, share) in settings { _ = play(edit client, Act.set(setting, share).fields()) }
  _ = play(edit client, "START,{start}")

  var lookout = Lookout { state: status(edit client) }
  opening: List<Event> = each(
    [],
    [:bear_away, :dropout(61)],
    [:bear_away, :act(:run(40)), :gradual_shift(each(0, 100))],
    [:act(:gybe), :confirm],
    [:act(:gybe), :confirm, :bear_away, :gradual_shift(each(0, 100))],
    [:dropout(61), :act(:run(2)), :act(:turn(each(60, 300)))],
  )
  lookout.make(edit client, :act(:auto))
  for event in opening + gentle(events) { lookout.make(edit client, event) }
  lookout.sail(edit client, 40)
}
