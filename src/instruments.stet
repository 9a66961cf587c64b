// All that the pilot can know about the boat and the weather. Angles are in degrees, rates are in
// degrees a second, and speeds are in knots.
import vectors { Vec2 }
import ./angles { Tack }

pub data Readings {
  heading: F64,
  turn_rate: F64,
  speed: F64,
  roll: F64,  // positive when the mast leans to starboard
  roll_rate: F64,
  pitch: F64,  // positive when the bow is up
  pitch_rate: F64,
  rudder: F64,
  tack: Tack,  // from a sensor on the boom

  // Points to where the wind at the masthead comes from. It's none if the sensor sent nothing.
  masthead: Vec2<F64>?,
}
