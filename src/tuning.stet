// The steering settings.

pub data Tuning {
  gain: F64 = 1.0,            // degrees of rudder for each degree off course
  counter_rudder: F64 = 1.5,  // degrees of rudder against each degree a second of turn
  trim_time: F64 = 20.0,      // the seconds in which a lasting error doubles its rudder
  deadband: F64 = 0.5,        // the smallest move of the rudder that's worth making, in degrees
  rudder_limit: F64 = 25.0,   // degrees
  turn_rate: F64 = 8.0,       // degrees a second
  wind_damping: F64 = 8.0,    // seconds
}
