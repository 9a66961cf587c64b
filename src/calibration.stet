// How the pilot believes that the boat answers her rudder, as a sea trial would have found it.
//
// boat.stet has the real figures, and these are a little out on purpose. A real pilot never knows
// its boat exactly, so the simulated one has to steer and filter the waves without doing so.

pub const rudder_power = 0.075  // degrees a second of turn, for each degree of rudder and knot
pub const turn_lag = 1.6        // seconds
