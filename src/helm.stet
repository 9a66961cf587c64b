// Decides where the boat should go. Its angles are exact, so its rules have no rounding in them.
import ./angles { Angle, Bearing, Degrees, Tack }

// The true wind's angles off the bow, from the two estimates in true_wind.
pub data WindAngles { quick: Angle, steady: Angle }

// What the pilot believes at this moment.
pub data View { heading: Bearing, tack: Tack, wind: WindAngles? }

pub type Order = hold_heading

pub type Alarm = no_wind

pub data Course { heading: Bearing }

pub type Helm {
  pub readonly view: View,
  pub readonly course: Course? = none,  // none in standby
}

pub fn Helm.new(view: View) -> Helm { Helm { view } }

pub fn Helm.standby(edit self) { @course = none }

pub fn Helm.order(edit self, order: Order) {
  match order {
    :hold_heading => @course = Course { heading: @view.heading }
  }
}

// Moves on by one step.
pub fn Helm.observe(edit self, view: View) { @view = view }

pub fn Helm.alarm(self) -> Alarm? {
  if @view.wind is none { :no_wind } else { none }
}

// Returns how far the pilot means to turn from the present heading, or none in standby.
pub fn Helm.turn(self) -> Degrees? {
  course = try @course
  angles.shortest(course.heading - @view.heading)
}
