// Keeps the boat on a compass heading while the pilot has no wind.
part of helm

// Takes in the first view with no wind, and steers for the last heading that was known to be safe.
// That finishes a turn that's under way, so the boat isn't left head to wind or dead downwind.
fn Helm.fall_back_to_compass(edit self, view: View, step: Step) {
  proved require view.wind is none

  @lost_wind_from = @view.wind.map(last => angles.bearing(@view.heading + last.quick))
  if @course is some(current) {
    @lost_angle = current.wind_angle()
    @course = Course.after(step.turn_left, step.before)
  }

  @view = view
}

// A gybe shows where the wind is, even without the sensor. If going on to the heading would now
// take another, she stays on the new side, and the rudder is checked by that wind.
fn Helm.recover_from_blind_gybe(edit self, step: Step) {
  if @view.wind is not none or not @has_gybed(step) { return }
  turn = @course?.wanted_turn(@view) else return
  angle = stern.after_gybe * @view.tack.sign
  if stern.is_gybe(angle, turn) {
    @course = Course.after(stern.safe_turn(angle, turn, false), @view)
    @lost_wind_from = angles.bearing(@view.heading + angle)
  }
}

// The same just as the boom swings in a gybe, when the wind is 175 degrees off on the new side.
spec fn off_swung_wind(tack: Tack, turn: Degrees) -> Degrees {
  off_wind(if tack is :starboard { 175 } else { -175 }, tack, turn).abs()
}

// Once the wind is lost, the pilot keeps to the heading that it was steering for, unless the boom
// swings and leaves that heading across the wind.
spec fn keeps_heading_without_wind(before: Helm, after: Helm) -> Bool {
  if after.view.wind is none and before.turn() is some(turn) {
    kept = angles.bearing(before.view.heading + turn)
    if after.course?.heading() != kept {
      has_swung(before, after)
        and after.turn() is some(rest)
        and off_swung_wind(after.view.tack, rest) == 170
    }
  }
}

// The wind that was lost is remembered, until a swing of the boom shows it astern.
spec fn remembers_lost_wind(before: Helm, after: Helm) -> Bool {
  view = after.view
  if view.wind is none {
    shown = angles.bearing(view.heading + if view.tack is :starboard { 175 } else { -175 })
    after.lost_wind_from == before.last_wind_from()
      or (has_swung(before, after) and after.lost_wind_from == shown)
  }
}

// With the lost wind forward of the beam, not even a swing of the boom changes either of those.
spec fn ignores_swing_forward_of_beam(before: Helm, after: Helm) -> Bool {
  if after.view.wind is none and before.last_wind_from() is some(from) {
    if angles.shortest(from - after.view.heading).abs() <= 90 {
      after.lost_wind_from == from
        and after.course?.heading()
          == before.turn().map(turn => angles.bearing(before.view.heading + turn))
    }
  }
}

// If the boom swings with the lost wind abaft the beam, the pilot isn't left aiming to gybe again.
spec fn does_not_gybe_back(before: Helm, after: Helm) -> Bool {
  view = after.view
  if has_swung(before, after) and view.wind is none and after.lost_wind_from is some(from) {
    if angles.shortest(from - view.heading).abs() > 90 and after.turn() is some(turn) {
      off_swung_wind(view.tack, turn) < 180
    }
  }
}
