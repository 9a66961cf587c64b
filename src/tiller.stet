// Chooses the rudder angle that brings the boat onto her course. It's a PID controller.
import ./angles { Tack }
import ./calibration { rudder_power }
import ./tick
import ./tuning { Tuning }

// The settings are for this many knots. A faster boat needs less rudder, and a slower one more.
const usual_speed = 6.0
const least_speed = 3.0

// The error that counts toward the trim is limited, so that a long turn doesn't wind it up.
const max_trim_error = 3.0

// `error` is how far the boat has yet to turn, in degrees.
pub data Motion { error: F64, turn_rate: F64, speed: F64, tack: Tack }

pub type Tiller {
  trim: F64 = 0.0,  // the standing rudder to leeward, which carries over to the other tack
  rudder: F64 = 0.0,
}

pub fn Tiller.new() -> Tiller { Tiller {} }

pub fn Tiller.steer(edit self, motion: Motion, settings: Tuning) -> F64 {
  scale = usual_speed / max(motion.speed, least_speed)
  to_leeward = -F64(motion.tack.sign)
  limit = settings.rudder_limit

  lasting = motion.error.clamp(-max_trim_error, max_trim_error)
  @trim += to_leeward * scale * settings.gain * lasting * tick.seconds / settings.trim_time
  @trim = @trim.clamp(-limit, limit)

  // This much rudder keeps up the chosen rate of turn against the counter rudder.
  most = settings.turn_rate * (settings.counter_rudder + 1.0 / (rudder_power * usual_speed))
  push = (settings.gain * motion.error).clamp(-most, most)
  wanted = scale * (push - settings.counter_rudder * motion.turn_rate) + to_leeward * @trim

  // The rudder moves only to the edge of the deadband, since jumping across it makes the boat hunt.
  @rudder =
    @rudder.clamp(wanted - settings.deadband, wanted + settings.deadband).clamp(-limit, limit)
  @rudder
}
