// What the drawn tests make their voyages from.
import ./analyst { field, hold_in, say, send, status }
import ./session { Session }
import ./tuning { Setting }

pub type Bearing = Int where 0 <= it < 360
pub type Percent = Int where 0 <= it <= 100

// Something that an analyst might send in the middle of a trial.
pub type Act =
  | heading(Bearing)
  | angle(Bearing)
  | turn(Bearing)
  | auto
  | vane
  | tack
  | gybe
  | run(Percent)
  | set(Setting, Percent)

pub fn Act.fields(self) -> Text {
  match self {
    :heading(bearing) => "HEADING,{bearing}"
    :angle(bearing) => "ANGLE,{bearing - 180}"
    :turn(bearing) => "TURN,{bearing - 180}"
    :auto => "AUTO"
    :vane => "VANE"
    :tack => "TACK"
    :gybe => "GYBE"
    :run(length) => "RUN,{length / 2}.{length % 2 * 4 + 1}"
    :set(setting, share) => {
      value = setting.low + (setting.high - setting.low) * F64(share) / 100.0
      "SET,{setting.name.upper_ascii()},{value.to_fixed(2)}"
    }
  }
}

// A shift or a dropout begins at that moment, and takes 10 seconds.
pub type Event = act(Act) | standby | shift(veer: Bearing) | dropout
pub type Events = List<Event> where it.size <= 6

// Plays the event and lets a step pass, and returns the replies with a `STATE` for every step.
pub fn watch(edit client: Session, event: Event) -> List<Text> {
  now = field(status(edit client), "time")
  fields = match event {
    :act(:run(length)) => "RUN,{length}.1,0.1"
    :act(act) => act.fields()
    :standby => "STANDBY"
    :shift(veer) => "SHIFT,{now},10,0,{veer - 180}"
    :dropout => "DROPOUT,{now},10"
  }

  send(edit client, fields) + send(edit client, "RUN,0.1")
}

// A train of waves from within 60 degrees of the wind.
pub data Swell { period: Percent, steepness: Percent, slant: Percent }
pub type Sea = List<Swell> where it.size <= 3

// The periods are from 4 to 12 seconds, and the heights add up to 3 metres at most.
pub fn waves(swells: Sea, wind_from: Int = 0) -> Text {
  swells
    .map(swell => {
      period = 4.0 + F64(swell.period) * 0.08
      length = 1.56 * period * period
      height = min(length / (60.0 - F64(swell.steepness) * 0.4), 3.0) / F64(swells.size)
      from = (wind_from + 300 + swell.slant * 6 / 5) % 360
      "WAVE,{height.to_fixed(2)},{period.to_fixed(2)},{from}"
    })
    .join(" ")
}

// Something that a replay has to repeat. `confirm` is for the order that was held last.
pub type Deed = act(Act) | confirm | standby | mark | wave_filter(Bool) | wind_resume(Bool)
pub type Deeds = List<Deed> where it.size <= 12

pub fn on_or_off(is_on: Bool) -> Str {
  if is_on { "ON" } else { "OFF" }
}

// Sends each deed, and returns its fields with the sentence that ended its answer.
pub fn carry_on(edit client: Session, deeds: [Deed]) -> List<(Text, Text)> {
  var exchanges = List<(Text, Text)>(), held = "1"
  for deed in deeds {
    fields = match deed {
      :act(act) => act.fields()
      :confirm => "CONFIRM,{held}"
      :standby => "STANDBY"
      :mark => "MARK"
      :wave_filter(is_on) => "SET,WAVE_FILTER,{on_or_off(is_on)}"
      :wind_resume(is_on) => "SET,WIND_RESUME,{on_or_off(is_on)}"
    }

    answer = say(edit client, fields)
    if hold_in(answer) is some(hold) { held = hold.number }
    exchanges.push((fields, answer))
  }

  exchanges
}
