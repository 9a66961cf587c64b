// The permission to gybe. Only `confirm` gives it, and it belongs to the course that was confirmed.
// So it ends when another order, standby or a missed tack replaces that course, and otherwise only
// as `Helm.ends_permission` says.
part of helm

// Lets the pilot gybe once, on its way to the course that was confirmed.
data Permission { held_for: Danger }

pub fn Helm.may_gybe(self) -> Bool { @permission is not none }

fn Helm.review_permission(edit self, step: Step) {
  if @permission is some(given)
      and @course is some(current)
      and @ends_permission(given, current, step) {
    @permission = none
  }
}

// Returns whether the step ends a permission to gybe on the way to the current course.
fn Helm.ends_permission(self, given: Permission, current: Course, step: Step) -> Bool {
  // It covers one gybe.
  if @has_gybed(step) { return true }

  // A wave or her own way can gybe her against the order, and that uses it up too.
  has_no_idea = @view.wind is none and @lost_wind_from is none
  has_boom_swung = @view.tack != step.before.tack
  if has_no_idea and has_boom_swung and @turned(step) * @view.tack.sign >= 0 { return true }

  // Going back to a wind angle may only carry on the turn that was confirmed.
  if step.goes_back and not current.is_angle_past_stern_same_way(step.turn_left, @view) {
    return true
  }

  // Otherwise it lasts while the pilot can see that there's a gybe ahead.
  if current.is_angle_or_heading_past_stern(@view) { return false }

  // A turn that was held only for want of the wind loses it once the wind shows that it's no gybe.
  if given.held_for is :no_wind and @view.wind is not none { return true }

  // By compass, it lasts until she's on her heading, even if a gust puts off the gybe.
  has_overshot = (step.turn_left < 0) != (current.wanted_turn(@view) < 0)
  has_overshot or not current.is_turning_by_compass(@view)
}

// Whether a turn takes the bow toward the wind, and so the stern away from it.
spec fn heads_up(tack: Tack, turn: Degrees) -> Bool {
  if tack is :starboard { turn > 0 } else { turn < 0 }
}

// Whether the way back to the lost angle is a gybe the same way round as the turn that's left.
spec fn Helm.goes_on_gybing(self, view: View) -> Bool {
  left = @course?.wanted_turn(@view) else return false
  angle = @lost_angle else return false
  wind = view.wind else return false
  end = off_wind(wind.quick, view.tack, left + angles.shortest(wind.quick - angle - left))
  is_to_port = (end > 0) == (view.tack is :starboard)
  end.abs() >= 180 and is_to_port == (left < 0)
}

// Whether the step goes back to the lost angle in any other way than that.
spec fn Helm.turns_back(self, view: View, wind_resume: Bool) -> Bool {
  @goes_back(view, wind_resume) and not @goes_on_gybing(view)
}

// A swing of the boom uses up the permission, unless the wind is forward of the beam.
spec fn gybe_ends_permission(before: Helm, after: Helm) -> Bool {
  if has_swung(before, after) and after.may_gybe() {
    if after.view.wind is some(wind) {
      wind.quick.abs() <= 90
    } else if after.lost_wind_from is some(from) {
      angles.shortest(from - after.view.heading).abs() <= 90
    }
  }
}

// A pilot that never had the wind goes by the turn. The permission outlasts a swing only if she was
// turning as in a tack, and wasn't ordered the other way. If the wind holds still, no gybe is so.
spec fn blind_swing_ends_permission(before: Helm, after: Helm) -> Bool {
  if has_swung(before, after) and after.view.wind is none and after.may_gybe() {
    if before.last_wind_from() is none {
      heads_up(before.view.tack, angles.shortest(after.view.heading - before.view.heading))
        and before.turn() is some(turn)
        and not heads_up(before.view.tack, -turn)
    }
  }
}

// Going back keeps the permission only for the way that she was confirmed to turn.
spec fn turning_back_ends_permission(before: Helm, after: Helm, wind_resume: Bool) -> Bool {
  if before.goes_back(after.view, wind_resume) and after.may_gybe() {
    before.goes_on_gybing(after.view) and is_gybe_by_wind(after.course, after.view)
  }
}

// With the wind forward of the beam, a confirmed gybe that's still ahead keeps its permission.
spec fn permission_outlasts_tack(before: Helm, after: Helm, wind_resume: Bool) -> Bool {
  view = after.view
  if before.may_gybe() and not before.turns_back(view, wind_resume) and view.wind is some(wind) {
    if wind.quick.abs() <= 90
        and after.course is some(current)
        and off_wind(wind.quick, view.tack, current.wanted_turn(view)).abs() >= 180 {
      after.may_gybe() or after.has_missed_tack
    }
  }
}

// However the wind moves, a target that's past the stern keeps it until she gybes.
spec fn permission_lasts_by_wind(before: Helm, after: Helm, wind_resume: Bool) -> Bool {
  view = after.view
  if before.may_gybe() and not before.turns_back(view, wind_resume) and view.wind is some(wind) {
    has_gybed = has_swung(before, after) and wind.quick.abs() > 90
    if is_gybe_by_wind(after.course, view) and not has_gybed { after.may_gybe() }
  }
}

// By compass, a confirmed gybe keeps it until the boom swings, or she reaches her heading.
spec fn permission_lasts_by_compass(before: Helm, after: Helm) -> Bool {
  view = after.view
  if before.permission?.held_for == :gybe
      and not has_swung(before, after)
      and not before.misses_tack(view) {
    if before.course is some(was)
        and after.course is some(current)
        and current.wind_angle() is none {
      left = current.wanted_turn(view)
      was_left = if view.wind is none { before.turn() else 0 } else { was.wanted_turn(before.view) }
      after.may_gybe() or left.abs() <= 1 or (left < 0) != (was_left < 0)
    }
  }
}
