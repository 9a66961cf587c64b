// Takes the pilot back to its wind angle when the wind returns, if `WIND_RESUME` is on.
part of helm

// Takes in the first view that has the wind again. She goes back by the shorter way from the end of
// the turn that she has left.
fn Helm.go_back_to_wind_angle(edit self, view: View, step: Step) {
  proved require view.wind is not none

  @view = view
  if @lost_angle.take() is some(angle) and step.goes_back and view.sail_angle() is some(now) {
    @course = Course.at_angle(angle, now - step.turn_left, view)
  }
}

// The wind angle that the pilot steers by, or that it can go back to when the wind returns.
pub spec fn Helm.kept_angle(self) -> Angle? { @course?.wind_angle() else @lost_angle }

spec fn Helm.goes_back(self, view: View, wind_resume: Bool) -> Bool {
  wind_resume and view.wind is not none and @lost_angle is not none
}

// Without the wind, the pilot remembers the angle that it was steering by.
spec fn remembers_lost_angle(before: Helm, after: Helm) -> Bool {
  if after.view.wind is none { after.lost_angle == before.kept_angle() }
}

// When the wind returns, the pilot goes back to its angle, if it's set to. It takes the way round
// that's nearest to the turn that she has left.
spec fn goes_back_by_nearest_way(before: Helm, after: Helm, wind_resume: Bool) -> Bool {
  view = after.view
  if before.goes_back(view, wind_resume)
      and view.wind is some(wind)
      and before.lost_angle is some(angle) {
    after.course is some(current)
      and current.wind_angle() == angle
      and (wind.damped - current.wanted_turn(view) - angle) % 360 == 0
      and turn_to_target(current, view) is some(turn)
      and before.course?.wanted_turn(before.view) is some(left)
      and (turn - left).abs() <= 180
  }
}

// The harm: a pilot that was steering by the wind, and has it, is never left on the compass.
spec fn is_not_left_on_compass(before: Helm, after: Helm, wind_resume: Bool) -> Bool {
  if wind_resume and after.view.wind is not none and before.kept_angle() is not none {
    after.course?.wind_angle() is not none
  }
}
