// Separates the bow's swing in the waves, which comes back by itself, from real changes of course.
//
// It learns the waves' rhythm from the pitching, which neither the rudder nor a gust can cause. It
// takes the turn that the rudder explains out of the measured rate of turn, and then picks out the
// part of what's left that keeps that rhythm. So the filter doesn't delay the pilot's own turns.
import math { tau }
import ./boat { knot }
import ./calibration { rudder_power, turn_lag }
import ./instruments { Readings }
import ./tick

const rhythm_lag = 20.0     // seconds
const slowest = tau / 40.0  // radians a second
const fastest = tau / 1.2
const least_pitch_power = 0.01  // With a mean square pitch below this, the sea is flat.

// A boat that keeps pace with the waves meets them at a rhythm that her own turning sets. A pilot
// that ignored a swing this slow would weave ever further off course.
const slowest_ignored = tau / 25.0

// A faster boat strays sooner. So as the metres that she sails between waves go from the first of
// these to the second, the pilot ignores less and less of their swing.
const wholly_ignored = 70.0
const never_ignored = 170.0

// These are shares of the waves' frequency.
const bandwidth = 2.0
const drift_speed = 0.2

pub type WaveFilter {
  pitch_power: F64 = 0.0,
  pitch_rate_power: F64 = 0.0,
  steered_rate: F64 = 0.0,      // the rate of turn that the rudder explains
  drift_rate: F64 = 0.0,        // the lasting rate that it doesn't, such as weather helm
  pub readonly yaw: F64 = 0.0,  // how far the waves have swung the bow
  pub readonly yaw_rate: F64 = 0.0,
}

pub fn WaveFilter.new() -> WaveFilter { WaveFilter {} }

// Returns radians a second, or none in a flat sea.
fn WaveFilter.frequency(self) -> F64? {
  if @pitch_power < least_pitch_power { return none }
  (@pitch_rate_power / @pitch_power).sqrt().clamp(slowest, fastest)
}

// Returns the seconds between waves as the boat meets them, or none in a flat sea.
pub fn WaveFilter.period(self) -> F64? { tau / try @frequency() }

// Returns the share of the waves' swing that can safely be ignored at that many knots.
pub fn WaveFilter.share_to_ignore(self, speed: F64) -> F64 {
  metres = speed * knot * (@period() else return 1.0)
  ((never_ignored - metres) / (never_ignored - wholly_ignored)).clamp(0.0, 1.0)
}

// Takes in one step's readings.
pub fn WaveFilter.observe(edit self, readings: Readings) {
  tick.follow(edit @pitch_power, readings.pitch.powi(2), rhythm_lag)
  tick.follow(edit @pitch_rate_power, readings.pitch_rate.powi(2), rhythm_lag)
  tick.follow(edit @steered_rate, rudder_power * readings.speed * readings.rudder, turn_lag)
  unexplained = readings.turn_rate - @steered_rate

  frequency = @frequency() else 0.0
  if frequency < slowest_ignored {
    @drift_rate = unexplained
    tick.follow(edit @yaw, 0.0, 1.0)
    tick.follow(edit @yaw_rate, 0.0, 1.0)
    return
  }

  // The yaw is modeled as a pendulum that swings at the waves' frequency, nudged by each reading.
  @yaw_rate -= frequency.powi(2) * @yaw * tick.seconds
  surprise = unexplained - @drift_rate - @yaw_rate
  @yaw_rate += tick.share(1.0 / (bandwidth * frequency)) * surprise
  @drift_rate += tick.share(1.0 / (drift_speed * frequency)) * surprise
  @yaw += @yaw_rate * tick.seconds
}
