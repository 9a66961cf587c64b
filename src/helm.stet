// Decides where the boat should go, and which turns have to be confirmed. Its angles are exact, so
// its rules have no rounding in them.
import ./angles { Angle, Bearing, Degrees, Tack }
import ./course { Course, View, WindAngles }
import ./stern { SailAngle }
import ./tick

part helm/orders, helm/permission, helm/gybe_risk, helm/lost_wind, helm/going_back
part helm/missed_tack, helm/terms

// `gybe_risk` means that the pilot is staying above its course, to keep the stern off the wind.
// `missed_tack` means that it gave up a tack, and has taken no order since.
pub type Alarm = no_wind | gybe_risk | missed_tack

pub type StepOutcome = carried_on | gave_up_tack

pub type Helm {
  pub readonly view: View,
  pub readonly course: Course? = none,  // none in standby
  pub readonly held: Held? = none,
  permission: Permission? = none,
  lost_wind_from: Bearing? = none,  // where the quick wind was lost, or a gybe since showed it
  lost_angle: Angle? = none,        // the wind angle to go back to when the wind returns
  last_number: Int = 0,
  is_cut_short: Bool = false,
  time_in_tack: Duration = 0s,  // It runs on through any order that leaves her in the tack.
  has_missed_tack: Bool = false,
}
  claim if @view.wind is none { @course?.wind_angle() is none }
  claim if @permission is not none { @course is not none }
  claim if @lost_angle is not none { @view.wind is none and @course is not none }
  claim every method except [confirm] { @permission is none or @permission == old @permission }

  // Not even standby makes the pilot forget the wind that it lost.
  claim every method except [
    observe,
    fall_back_to_compass,
    recover_from_blind_gybe,
    give_up_tack,
    time_tack,
  ] { @lost_wind_from == old @lost_wind_from }

  // No order can put off the end of a stalled tack.
  claim every method except [observe, standby, time_tack, give_up_tack] {
    @time_in_tack == old @time_in_tack
  }

pub fn Helm.new(view: View) -> Helm { Helm { view } }

pub fn Helm.standby(edit self) {
  claim @course is none and @held is none
  claim @time_in_tack == 0s and not @has_missed_tack

  self = Helm { view: @view, lost_wind_from: @lost_wind_from, last_number: @last_number }
}

// Moves on by one step.
pub fn Helm.observe(edit self, view: View, wind_resume: Bool) -> StepOutcome {
  claim @view == view

  // With the wind, the course just follows it, unless she goes back or gives up a tack.
  claim if view.wind is not none
      and result is :carried_on
      and not (old self).goes_back(view, wind_resume) {
    @course == (old @course).map(current => followed(current, view))
  }

  // The other claims are about the whole step too, but each is spelled out beside its job.
  // helm/orders.stet
  claim drops_stale_order(old self, self)

  // helm/lost_wind.stet
  claim keeps_heading_without_wind(old self, self)
  claim remembers_lost_wind(old self, self)
  claim ignores_swing_forward_of_beam(old self, self)
  claim does_not_gybe_back(old self, self)

  // helm/going_back.stet
  claim remembers_lost_angle(old self, self)
  claim goes_back_by_nearest_way(old self, self, wind_resume)
  claim is_not_left_on_compass(old self, self, wind_resume)

  // helm/permission.stet
  claim gybe_ends_permission(old self, self)
  claim blind_swing_ends_permission(old self, self)
  claim turning_back_ends_permission(old self, self, wind_resume)
  claim permission_outlasts_tack(old self, self, wind_resume)
  claim permission_lasts_by_wind(old self, self, wind_resume)
  claim permission_lasts_by_compass(old self, self)

  // helm/missed_tack.stet
  claim (result is :gave_up_tack) == (old self).misses_tack(view)
  claim counts_time_in_tack(old self, self)
  claim gives_up_missed_tack(old self, self)

  step = @step_to(view, wind_resume)
  @age_held_order(view)
  match (step.before.wind, view.wind) {
    (some(_), none) => @fall_back_to_compass(view, step)
    (none, some(_)) => @go_back_to_wind_angle(view, step)
    else => @view = view
  }

  if edit @course is some(current) { current.follow(view) } else { return :carried_on }
  @recover_from_blind_gybe(step)
  @review_permission(step)
  @watch_for_gybe_risk()
  @time_tack(step)
}

// How things stood as a step began.
data Step {
  before: View,
  turn_left: Degrees,  // If the step has no wind, this is only as much as was known to be safe.
  was_tacking: Bool,
  goes_back: Bool,  // whether it takes the pilot back to its wind angle
}

fn Helm.step_to(self, view: View, wind_resume: Bool) -> Step {
  Step {
    before: @view,
    turn_left: (if view.wind is none { @turn() } else { @course?.wanted_turn(@view) }) else 0,
    was_tacking: @is_tacking(),
    goes_back: wind_resume and view.wind is not none and @lost_angle is not none,
  }
}

// Returns how far her bow swung in the step.
fn Helm.turned(self, step: Step) -> Degrees { angles.shortest(@view.heading - step.before.heading) }

// Returns whether the boom swung in a gybe, and not in a tack.
fn Helm.has_gybed(self, step: Step) -> Bool {
  if @view.tack == step.before.tack { return false }
  if @view.wind is some(wind) { return wind.quick.abs() > 90 }
  if @lost_wind_from is some(from) { return angles.shortest(from - @view.heading).abs() > 90 }

  // A pilot that never had the wind goes by the way that she's turning. In a confirmed turn, the
  // order shows that better than one step in waves does.
  (if @may_gybe() { step.turn_left } else { @turned(step) }) * @view.tack.sign > 0
}

pub fn Helm.alarm(self) -> Alarm? {
  claim (result == :no_wind) == (@view.wind is none)
  claim if @has_missed_tack { result is not none } else { result != :missed_tack }

  if @view.wind is none { return :no_wind }
  if @is_cut_short { return :gybe_risk }
  if @has_missed_tack { :missed_tack } else { none }
}
