// What a stretch of sailing gained and cost. It's measured from the boat, not from her instruments.
import ./angles
import ./boat { Boat, knot }
import ./course { Course }
import ./helm { StepOutcome }
import ./tick
import ./weather { Wind }

const electronics_watts = 2.0
const clutch_watts = 6.0
const friction_joules = 3.0  // for each degree that the motor moves the rudder
const load_joules = 0.015    // the same, for each degree of rudder angle and square knot

pub data Totals {
  time: Duration = 0s,
  distance: F64 = 0.0,     // metres
  to_windward: F64 = 0.0,  // metres, which are negative away from the wind
  joules: F64 = 0.0,
  tacks: Int = 0,
  gybes: Int = 0,
  accidental_gybes: Int = 0,
  missed_tacks: Int = 0,

  // These count only while the pilot is steering.
  steered_time: Duration = 0s,
  rudder_travel: F64 = 0.0,  // degrees
  rudder_squares: F64 = 0.0,
  error_squares: F64 = 0.0,
}

// The fields of a report, in order.
pub type Figure =
  | seconds
  | distance
  | to_windward
  | vmg
  | course_error
  | rudder_travel
  | rudder_rms
  | battery_wh
  | tacks
  | gybes
  | accidental_gybes
  | missed_tacks

// The pilot's course at the end of a step, whether it was allowed to gybe during it, and what came
// of it.
pub data Steering { course: Course, may_gybe: Bool, outcome: StepOutcome }

// Counts one step. `steering` is none in standby.
pub fn Totals.add(edit self, before: Boat, after: Boat, wind: Wind, steering: Steering?) {
  angle = after.wind_angle(wind)
  metres = after.speed * knot * tick.seconds
  @time += tick.length
  @distance += metres
  @to_windward += metres * angle.to_radians().cos()
  @joules += electronics_watts * tick.seconds

  if after.tack != before.tack and angle.abs() >= 90.0 {
    @gybes += 1
    if steering?.may_gybe != true { @accidental_gybes += 1 }
  } else if after.filled_on != before.filled_on {
    @tacks += 1
  }

  engaged = steering else return
  if engaged.outcome is :gave_up_tack { @missed_tacks += 1 }

  travel = (after.rudder - before.rudder).abs()
  load = load_joules * after.rudder.abs() * after.speed.powi(2)
  @joules += clutch_watts * tick.seconds + travel * (friction_joules + load)
  @steered_time += tick.length
  @rudder_travel += travel
  @rudder_squares += after.rudder.powi(2)
  @error_squares += course_error(engaged.course, after, wind).powi(2)
}

// Returns how many degrees the boat really is off her target. Both are rounded as in a `STATE`, so
// that a client can work out the same figure.
fn course_error(ordered: Course, yacht: Boat, wind: Wind) -> F64 {
  target = F64(ordered.wind_angle() else ordered.heading())
  real = if ordered.wind_angle() is none { yacht.heading() } else { yacht.wind_angle(wind) }
  angles.signed(real.round_to(1) - target.round_to(1))
}

pub fn Totals.watt_hours(self) -> F64 { @joules / 3600.0 }

// Returns the mean speed toward the wind in knots, or none if no time has passed.
pub fn Totals.vmg(self) -> F64? {
  if @time == 0s { none } else { @to_windward / @time.float_seconds() / knot }
}

pub fn Totals.rudder_rms(self) -> F64? { @root_mean(@rudder_squares) }

pub fn Totals.error_rms(self) -> F64? { @root_mean(@error_squares) }

fn Totals.root_mean(self, squares: F64) -> F64? {
  if @steered_time == 0s { none } else { (squares / F64(@steered_time / tick.length)).sqrt() }
}
