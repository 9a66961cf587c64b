// The simulation moves in fixed steps, and the pilot reads its instruments once in each.

pub const length = 100ms
pub const seconds: F64 = length.float_seconds()

// Returns how far a value should move toward its input in some steps, as a share of the gap, to
// follow it with a lag of that many seconds.
pub fn share(lag: F64, steps: F64 = 1.0) -> F64 { steps * seconds / (lag + steps * seconds) }

pub fn follow(edit value: F64, input: F64, lag: F64) { value += (input - value) * share(lag) }
