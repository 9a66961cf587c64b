// What the tests make their voyages from.
import ./analyst { field, hold_in, say, send, shows, status }
import ./session { Session }
import ./tuning { Setting }

pub type Bearing = Int where 0 <= it < 360
pub type Percent = Int where 0 <= it <= 100

// An order, a run or a setting. None of them can give permission to gybe, or change the weather.
pub type Act =
  | heading(Bearing)
  | angle(Bearing)
  | turn(Bearing)
  | auto
  | vane
  | tack
  | gybe
  | run(Percent)
  | set(Setting, Percent)

pub fn Act.fields(self) -> Text {
  match self {
    :heading(bearing) => "HEADING,{bearing}"
    :angle(bearing) => "ANGLE,{bearing - 180}"
    :turn(bearing) => "TURN,{bearing - 180}"
    :auto => "AUTO"
    :vane => "VANE"
    :tack => "TACK"
    :gybe => "GYBE"
    :run(length) => "RUN,{length / 2}.{length % 2 * 4 + 1}"
    :set(setting, share) => {
      value = setting.low + (setting.high - setting.low) * F64(share) / 100.0
      "SET,{setting.name.upper_ascii()},{value.to_fixed(2)}"
    }
  }
}

pub type DropoutSeconds = Int where 1 <= it <= 101

// Anything that can happen in a drawn voyage. A change in the weather begins at that moment.
pub type Event =
  | act(Act)
  | bear_away  // to 178 degrees, on the side that she's on
  | confirm    // the order that was held last
  | standby
  | mark
  | wave_filter(Bool)
  | wind_resume(Bool)
  | sudden_shift(Bearing)   // of up to 180 degrees either way, in 10 seconds
  | gradual_shift(Percent)  // of up to 50, at half a degree a second on average
  | dropout(DropoutSeconds)

// A test keeps those that it can judge, by one of the next three functions. A `where` on the events
// would do that too, but then hardly any long lists would be drawn.
pub type Events = List<Event> where it.size <= 24

// For a test that watches every step, and so can judge whatever the wind does.
pub fn rough(events: Events) -> List<Event> {
  copy events
    .filter(event => event is :act(_) | :standby | :sudden_shift(_) | :dropout(_))
    .first_items(6)
}

// For a test that expects the pilot to keep up with the wind.
pub fn gentle(events: Events) -> List<Event> {
  copy events
    .filter(event => event is not :mark | :wave_filter(_) | :wind_resume(_) | :sudden_shift(_))
    .first_items(12)
}

// For a test that needs the weather left alone, as a replay does.
pub fn repeatable(events: Events) -> List<Event> {
  copy events
    .filter(event => event is not :bear_away | :sudden_shift(_) | :gradual_shift(_) | :dropout(_))
    .first_items(12)
}

pub fn on_or_off(is_on: Bool) -> Str {
  if is_on { "ON" } else { "OFF" }
}

pub fn gradual_shift_seconds(size: Percent) -> Int { 2 * (size - 50).abs() + 1 }

// `state` is the latest `STATE`, and `held` is the number of the order that was held last.
pub fn Event.fields(self, state: Str, held: Str = "1") -> Text {
  now = field(state, "time")
  match self {
    :act(act) => act.fields()
    :bear_away => if shows(state, "tack=PORT") { "ANGLE,-178" } else { "ANGLE,178" }
    :confirm => "CONFIRM,{held}"
    :standby => "STANDBY"
    :mark => "MARK"
    :wave_filter(is_on) => "SET,WAVE_FILTER,{on_or_off(is_on)}"
    :wind_resume(is_on) => "SET,WIND_RESUME,{on_or_off(is_on)}"
    :sudden_shift(veer) => "SHIFT,{now},10,0,{veer - 180}"
    :gradual_shift(size) => "SHIFT,{now},{gradual_shift_seconds(size)},0,{size - 50}"
    :dropout(seconds) => "DROPOUT,{now},{seconds}"
  }
}

// Plays the event and lets a step pass, and returns the replies with a `STATE` for every step.
pub fn watch(edit client: Session, event: Event) -> List<Text> {
  fields = match event {
    :act(:run(length)) => "RUN,{length}.1,0.1"
    else => event.fields(status(edit client))
  }

  send(edit client, fields) + send(edit client, "RUN,0.1")
}

// Sends each event, and returns its fields with the sentence that ended its answer.
pub fn carry_on(edit client: Session, events: [Event]) -> List<(Text, Text)> {
  var exchanges = List<(Text, Text)>(), held = "1"
  for event in events {
    fields = event.fields(status(edit client), held)
    answer = say(edit client, fields)
    if hold_in(answer) is some(hold) { held = hold.number }
    exchanges.push((fields, answer))
  }

  exchanges
}

// A train of waves from within 60 degrees of the wind.
pub data Swell { period: Percent, steepness: Percent, slant: Percent }
pub type Sea = List<Swell> where it.size <= 3

// The periods are from 4 to 12 seconds, and the heights add up to 3 metres at most.
pub fn waves(swells: Sea, wind_from: Int = 0) -> Text {
  swells
    .map(swell => {
      period = 4.0 + F64(swell.period) * 0.08
      length = 1.56 * period * period
      height = min(length / (60.0 - F64(swell.steepness) * 0.4), 3.0) / F64(swells.size)
      from = (wind_from + 300 + swell.slant * 6 / 5) % 360
      "WAVE,{height.to_fixed(2)},{period.to_fixed(2)},{from}"
    })
    .join(" ")
}

// At this rate of turn, the tack that begins at 100 seconds stalls on starboard.
pub const slow_tack = "SET,TURN_RATE,2 START,318 ANGLE,42 RUN,100 TACK"

// In short seas, these let the masthead's swing take the damped wind right round the compass.
pub const undamped = "SET,WIND_DAMPING,0 SET,WAVE_FILTER,OFF"

// A boat that's already swinging toward a gybe may take this many seconds to stop.
pub const time_to_stop = 8.0

pub const changeable = "WAVE,1.5,7,0 GUST,5,30,5,10 SHIFT,20,20,0,-15 DROPOUT,12,4"

pub const gusty = "GUST,20,20,6,10 SHIFT,50,20,0,-10 WAVE,1.5,6,0"
