// Waves, and how they rock a hull.
import math { tau }
import vectors { Vec2 }
import ./angles

const gravity = 9.81

// A wave's height can't be more than this share of its length.
const breaking_steepness = 1.0 / 7.0

// A train of waves in deep water. `height` is in metres from trough to crest, `period` is in
// seconds, and `from` is a compass bearing.
pub data Wave { height: F64, period: F64, from: F64 }

// Degrees to starboard, bow up and clockwise.
pub data Rocking { roll: F64 = 0.0, pitch: F64 = 0.0, yaw: F64 = 0.0 }

fn Wave.length(self) -> F64 { gravity * @period.powi(2) / tau }

pub fn Wave.would_break(self) -> Bool { @height > breaking_steepness * @length() }

// Returns how the waves are trying to tilt and twist a hull. `position` is in metres, so a boat
// meets the waves more often as she sails into them.
pub fn rocking(waves: [Wave], time: Duration, position: Vec2<F64>, heading: F64) -> Rocking {
  var total = Rocking {}
  for wave in waves {
    cycles =
      time.float_seconds() / wave.period + position.dot(angles.toward(wave.from)) / wave.length()
    phase = tau * cycles.floor_mod(1.0)
    slope = 180.0 * wave.height / wave.length()
    source = angles.toward(wave.from - heading)
    total.roll -= slope * source.y * phase.sin()
    total.pitch += slope * source.x * phase.sin()

    // A wave twists the hull only when it meets it at a slant.
    total.yaw += 1.5 * slope * source.x * source.y * phase.cos()
  }

  Rocking {
    roll: ease(total.roll, 35.0),
    pitch: ease(total.pitch, 25.0),
    yaw: ease(total.yaw, 25.0),
  }
}

// A hull resists more and more as it nears its limit.
fn ease(angle: F64, limit: F64) -> F64 { limit * (angle / limit).tanh() }
