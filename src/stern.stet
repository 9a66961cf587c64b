// The rules that keep the stern from passing through the wind.
import ./angles { Angle, Degrees, Tack }

// The pilot aims no closer than this to dead downwind, which leaves room for the waves.
const margin: Degrees = 10
const deepest: Degrees = 180 - margin

// The rudder has to turn the boat back when she is, or is about to be, deeper than this.
pub const brink: Degrees = 175
const max_rescue_rudder: Degrees = 30

// How far off the wind the boat is, on her new side, as the boom swings in a gybe.
pub const after_gybe: Degrees = 175

// A wind angle that goes on past 180 when the wind has crept round the stern but the boom hasn't
// swung, which sailors call sailing by the lee. A turn of `t` takes it to `angle - t`.
pub type SailAngle = Degrees where -270 <= it <= 270

pub fn sail_angle(wind: Angle, tack: Tack) -> SailAngle {
  match tack {
    :starboard => if wind < -90 { wind + 360 } else { wind }
    :port => if wind > 90 { wind - 360 } else { wind }
  }
}

pub fn is_gybe(angle: SailAngle, turn: Degrees) -> Bool { (angle - turn).abs() >= 180 }

// Returns the turn nearest to `wanted` that ends clear of dead downwind. That's on the far side
// only if the boat may gybe.
pub fn safe_turn(angle: SailAngle, wanted: Degrees, may_gybe: Bool) -> Degrees {
  end = angle - wanted
  if may_gybe and end >= 180 { return angle - max(end, 180 + margin) }
  if may_gybe and end <= -180 { return angle - min(end, -180 - margin) }
  angle - end.clamp(-deepest, deepest)
}

// Overrules a rudder angle that would let the boat run on into a gybe, as badly chosen settings
// can. `swing` is how much further she's expected to turn.
pub fn safe_rudder(angle: SailAngle, tack: Tack, swing: Degrees, wanted: Degrees) -> Degrees {
  depth = max(angle * tack.sign, (angle - swing) * tack.sign)
  if depth <= deepest { return wanted }

  // Short of the brink this only limits the rudder toward a gybe, since a rudder that's hard over
  // takes seconds to come back.
  least = min((depth - brink) * 3, max_rescue_rudder)
  max(wanted * tack.sign, least) * tack.sign
}
