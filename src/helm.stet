// Decides where the boat should go. Its angles are exact, so its rules have no rounding in them.
import ./angles { Angle, Bearing, Degrees, Tack }
import ./stern { SailAngle }

// The alarm waits until the course is cut short by this much, so that it doesn't flicker.
const alarm_threshold: Degrees = 2

// The true wind's angles off the bow, from the two estimates in true_wind.
pub data WindAngles { quick: Angle, steady: Angle }

// What the pilot believes at this moment.
pub data View { heading: Bearing, tack: Tack, wind: WindAngles? }

pub type Order = hold_heading

// `gybe_risk` means that the pilot is staying above its course, to keep the stern off the wind.
pub type Alarm = no_wind | gybe_risk

pub data Course { heading: Bearing }

pub type Helm {
  pub readonly view: View,
  pub readonly course: Course? = none,  // none in standby
  is_cut_short: Bool = false,
}

fn View.sail_angle(self) -> SailAngle? { stern.sail_angle((try @wind).quick, @tack) }

fn Course.wanted_turn(self, view: View) -> Degrees { angles.shortest(@heading - view.heading) }

// With no wind to judge by, the pilot just keeps to its heading.
fn Course.safe_turn(self, view: View) -> Degrees {
  wanted = @wanted_turn(view)
  stern.safe_turn(view.sail_angle() else return wanted, wanted)
}

pub fn Helm.new(view: View) -> Helm { Helm { view } }

pub fn Helm.standby(edit self) {
  @course = none
  @is_cut_short = false
}

pub fn Helm.order(edit self, order: Order) {
  match order {
    :hold_heading => @course = Course { heading: @view.heading }
  }
}

// Moves on by one step.
pub fn Helm.observe(edit self, view: View) {
  before = replace(edit @view, view)
  edit course = @course else return

  // Keep to the last heading that was known to be safe, which may not be the one that was ordered.
  if view.wind is none and before.wind is not none {
    course.heading = angles.bearing(before.heading + course.safe_turn(before))
  }

  shortfall = (course.wanted_turn(view) - course.safe_turn(view)).abs()
  @is_cut_short = shortfall > if @is_cut_short { 0 } else { alarm_threshold }
}

pub fn Helm.alarm(self) -> Alarm? {
  if @view.wind is none { :no_wind } else if @is_cut_short { :gybe_risk } else { none }
}

// Returns how far the pilot means to turn from the present heading, or none in standby.
pub fn Helm.turn(self) -> Degrees? { (try @course).safe_turn(@view) }

// Has the last word on the rudder. `swing` is how much further the boat is expected to turn.
pub fn Helm.safe_rudder(self, swing: Degrees, wanted: Degrees) -> Degrees {
  stern.safe_rudder(@view.sail_angle() else return wanted, @view.tack, swing, wanted)
}
