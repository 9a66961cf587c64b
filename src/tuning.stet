// The steering settings, which are what an analyst compares.

pub data Tuning {
  gain: F64 = 1.0,            // degrees of rudder for each degree off course
  counter_rudder: F64 = 1.5,  // degrees of rudder against each degree a second of turn
  trim_time: F64 = 20.0,      // the seconds in which a lasting error doubles its rudder
  deadband: F64 = 0.2,        // how many degrees the rudder may be out before it's moved
  rudder_limit: F64 = 25.0,   // degrees
  turn_rate: F64 = 8.0,       // degrees a second
  wind_damping: F64 = 8.0,    // seconds
  wave_filter: Bool = true,
  wind_resume: Bool = false,
}

pub table Setting | low: F64 | high: F64 {
  gain            | 0.1      | 10.0
  counter_rudder  | 0.0      | 10.0
  trim_time       | 2.0      | 600.0
  deadband        | 0.0      | 10.0
  rudder_limit    | 5.0      | 30.0
  turn_rate       | 1.0      | 20.0
  wind_damping    | 0.0      | 600.0
}

// What one `SET` does.
pub type Adjustment = number(Setting, F64) | wave_filter(is_on: Bool) | wind_resume(is_on: Bool)

pub fn Tuning.adjust(edit self, adjustment: Adjustment) {
  match adjustment {
    :number(setting, value) => @set(setting, value)
    :wave_filter(is_on) => @wave_filter = is_on
    :wind_resume(is_on) => @wind_resume = is_on
  }
}

fn Tuning.set(edit self, setting: Setting, value: F64) {
  require setting.low <= value <= setting.high

  match setting {
    :gain => @gain = value
    :counter_rudder => @counter_rudder = value
    :trim_time => @trim_time = value
    :deadband => @deadband = value
    :rudder_limit => @rudder_limit = value
    :turn_rate => @turn_rate = value
    :wind_damping => @wind_damping = value
  }
}
