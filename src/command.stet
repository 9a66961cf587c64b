// Turns the body of a sentence into a command. Every number's range is checked here.
import ./angles { Degrees }
import ./helm { Order }
import ./plan { Choice, Plan, Swept, Way }
import ./polar { Point, Row }
import ./sea { Wave }
import ./sentence
import ./totals { Figure }
import ./tuning { Adjustment, Setting }
import ./weather { Change, Period, Shape, Wind }

const max_run = 1h
const max_combinations = 100

type Tenths = Decimal(1)

// Lets `length` of simulated time pass, and reports the state after each `interval`.
pub data Run { length: Duration, interval: Duration } where interval > 0s

// A change to the table of boat speeds, or to the weather.
pub type Conditions =
  | polar(Row)
  | wind(Wind)
  | wind_change(Change)
  | wave(Wave)
  | dropout(Period)
  | clear

// Something that the pilot is told to do.
pub type Instruction = standby | steer(Order) | confirm(number: Int)

pub type Command =
  | conditions(Conditions)
  | pilot(Instruction)
  | set(Adjustment)
  | start(heading: F64)
  | status
  | report
  | mark
  | run(Run)
  | sweep(Plan)

// Why a sentence wasn't acted on. A client is sent the case's name in capitals.
pub type Refusal =
  | bad_checksum
  | unknown_command
  | bad_field
  | table_full
  | no_polar
  | not_started
  | no_wind
  | nothing_to_confirm
  | cannot_replay

pub spec fn is_standby(body: [u8]) -> Bool {
  body == "PYAP,STANDBY" or body.starts_with("PYAP,STANDBY,")
}

pub fn parse(body: [u8]) -> Command fails Refusal {
  claim if is_standby(body) { succeeds and result is :pilot(:standby) }
  claim if succeeds and result is :pilot(:confirm(_)) { body.starts_with("PYAP,CONFIRM") }

  // This comes first and ignores any fields, so that nothing can get it refused.
  if body == "PYAP,STANDBY" or body.starts_with("PYAP,STANDBY,") { return :pilot(:standby) }

  text = body.utf8() else fail Refusal.unknown_command
  fields = text.split(',').list()
  if fields.size < 2 or fields[0] != sentence.address { fail Refusal.unknown_command }
  parse_fields(fields[1], fields[2..])
}

fn parse_fields(verb: Str, fields: [Str]) -> Command fails Refusal {
  claim if succeeds and result is :pilot(:confirm(_)) { verb == "CONFIRM" }

  match verb {
    "POLAR" => :conditions(:polar(polar_row(fields)))
    "WIND" => :conditions(:wind(base_wind(fields)))
    "GUST" => :conditions(:wind_change(wind_change(:gust, fields)))
    "SHIFT" => :conditions(:wind_change(wind_change(:shift, fields)))
    "WAVE" => :conditions(:wave(wave(fields)))
    "DROPOUT" => {
      [start, length] = fields else fail Refusal.bad_field
      :conditions(:dropout(period(start, length)))
    }
    "CLEAR" => bare(:conditions(:clear), fields)
    "SET" => :set(adjustment(fields))
    "START" => :start(number(only(fields), 0.0, 360.0).floor_mod(360.0))
    "STATUS" => bare(:status, fields)
    "REPORT" => bare(:report, fields)
    "MARK" => bare(:mark, fields)
    "RUN" => :run(run(fields))
    "AUTO" => bare(steer(:hold_heading), fields)
    "HEADING" => steer(:heading(angles.bearing(degrees(only(fields), 0.0, 360.0))))
    "VANE" => bare(steer(:hold_angle), fields)
    "ANGLE" => steer(:angle(angles.shortest(degrees(only(fields), -180.0, 180.0))))
    "TACK" => bare(steer(:tack), fields)
    "GYBE" => bare(steer(:gybe), fields)
    "TURN" => steer(:turn(degrees(only(fields), -180.0, 180.0)))
    "CONFIRM" => :pilot(:confirm(only(fields).parse_digits(10) else fail Refusal.bad_field))
    "SWEEP" => :sweep(sweep_plan(fields))
    else => fail Refusal.unknown_command
  }
}

fn steer(order: Order) -> Command { :pilot(:steer(order)) }

fn bare(take request: Command, fields: [Str]) -> Command fails Refusal {
  if not fields.is_empty() { fail Refusal.bad_field }
  request
}

fn only(fields: [Str]) -> Str fails Refusal {
  [field] = fields else fail Refusal.bad_field
  field
}

fn number(field: Str, low: F64, high: F64) -> F64 fails Refusal {
  if field.to_float() is some(value) and low <= value <= high { return value }
  fail Refusal.bad_field
}

fn degrees(field: Str, low: F64, high: F64) -> Degrees fails Refusal {
  angles.exact(number(field, low, high))
}

// Reads a whole number of tenths of a second.
fn seconds(field: Str, low: Duration, high: Duration) -> Duration fails Refusal {
  tenths = Tenths.read(field) else fail Refusal.bad_field
  length = 100ms * tenths.units
  if low <= length <= high { length } else { fail Refusal.bad_field }
}

fn period(start: Str, length: Str) -> Period fails Refusal {
  Period { start: seconds(start, 0s, 1000h), length: seconds(length, 100ms, 1000h) }
}

fn polar_row(fields: [Str]) -> Row fails Refusal {
  if fields.size % 2 == 0 { fail Refusal.bad_field }
  var points = List<Point>()
  for pair in fields[1..].chunks(2) {
    points.push(Point { angle: number(pair[0], 0.0, 180.0), speed: number(pair[1], 0.0, 60.0) })
  }

  Row.of(number(fields[0], 0.1, 100.0), points) else fail Refusal.bad_field
}

fn base_wind(fields: [Str]) -> Wind fails Refusal {
  [from, speed] = fields else fail Refusal.bad_field
  Wind { from: number(from, 0.0, 360.0), speed: number(speed, 0.0, 100.0) }
}

fn wind_change(shape: Shape, fields: [Str]) -> Change fails Refusal {
  [start, length, extra_speed, veer] = fields else fail Refusal.bad_field
  Change {
    shape,
    period: period(start, length),
    extra_speed: number(extra_speed, -100.0, 100.0),
    veer: number(veer, -180.0, 180.0),
  }
}

fn wave(fields: [Str]) -> Wave fails Refusal {
  [height, wave_period, from] = fields else fail Refusal.bad_field
  train = Wave {
    height: number(height, 0.0, 30.0),
    period: number(wave_period, 2.0, 30.0),
    from: number(from, 0.0, 360.0),
  }

  if train.would_break() { fail Refusal.bad_field }
  train
}

fn adjustment(fields: [Str]) -> Adjustment fails Refusal {
  match fields {
    ["WAVE_FILTER", "ON"] => :wave_filter(true)
    ["WAVE_FILTER", "OFF"] => :wave_filter(false)
    ["WIND_RESUME", "ON"] => :wind_resume(true)
    ["WIND_RESUME", "OFF"] => :wind_resume(false)
    [name, value] => {
      setting = Setting.from_name(name.lower_ascii()) else fail Refusal.bad_field
      :number(setting, number(value, setting.low, setting.high))
    }
    else => fail Refusal.bad_field
  }
}

fn run(fields: [Str]) -> Run fails Refusal {
  match fields {
    [length] => Run { length: seconds(length, 100ms, max_run), interval: max_run }
    [length, interval] => Run {
      length: seconds(length, 100ms, max_run),
      interval: seconds(interval, 100ms, max_run),
    }
    else => fail Refusal.bad_field
  }
}

fn sweep_plan(fields: [Str]) -> Plan fails Refusal {
  if fields.size < 3 { fail Refusal.bad_field }
  way = Way.all.first_where(way => way.name.upper_ascii() == fields[0]) else fail Refusal.bad_field
  figure = Figure.from_name(fields[1]) else fail Refusal.bad_field

  var settings = List<Swept>(), count = 1, at = 2
  while at < fields.size {
    setting = swept(fields[at], fields[at + 1..])
    count *= setting.choices.size
    is_repeated = settings.any(earlier => earlier.name == setting.name)
    if is_repeated or count > max_combinations { fail Refusal.bad_field }
    at += 1 + setting.choices.size
    settings.push(setting)
  }

  Plan { way, figure, settings }
}

// A setting's values run up to the first field that `SET` would refuse. That has to be the next
// setting's name, since it's read as one.
fn swept(name: Str, rest: [Str]) -> Swept fails Refusal {
  var choices = List<Choice>()
  for written in rest {
    choices.push(Choice { written, adjustment: adjustment([name, written]) catch _ { break } })
  }

  if choices.is_empty() { fail Refusal.bad_field }
  Swept { name: name.lower_ascii(), choices }
}
