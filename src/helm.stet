// Decides where the boat should go, and which turns have to be confirmed. Its angles are exact, so
// its rules have no rounding in them.
import ./angles { Angle, Bearing, Degrees, Tack }
import ./course { Course, View, WindAngles }
import ./stern { SailAngle }
import ./tick

const time_to_confirm = 30s
const time_to_tack = 60s

// After a missed tack, the pilot bears away to this far off the wind.
const recovery_angle: Degrees = 60

// The alarm waits until the course is cut short by this much, so that it doesn't flicker.
const alarm_threshold: Degrees = 2

pub type Turn = Degrees where -180 <= it <= 180

pub type Order =
  | hold_heading
  | heading(Bearing)
  | hold_angle
  | angle(Angle)
  | turn(Turn)
  | tack
  | gybe

// Why a turn has to be confirmed. Without the wind, any turn might be a gybe.
pub type Danger = gybe | no_wind

// An order that's waiting to be confirmed by its number.
pub data Held { number: Int, order: Order, danger: Danger, time_left: Duration }

// Lets the pilot gybe once, on its way to the course that was confirmed.
data Permission { held_for: Danger }

pub type Outcome = obeyed | held(Held) | needs_wind | nothing_to_confirm

// `gybe_risk` means that the pilot is staying above its course, to keep the stern off the wind.
// `missed_tack` means that it gave up a tack, and has taken no order since.
pub type Alarm = no_wind | gybe_risk | missed_tack

pub type Helm {
  pub readonly view: View,
  pub readonly course: Course? = none,  // none in standby
  pub readonly held: Held? = none,
  permission: Permission? = none,
  lost_wind_from: Bearing? = none,  // where the quick wind was lost, or a gybe since showed it
  lost_angle: Angle? = none,        // the wind angle to go back to when the wind returns
  last_number: Int = 0,
  is_cut_short: Bool = false,
  time_in_tack: Duration = 0s,  // It runs on through any order that leaves her in the tack.
  has_missed_tack: Bool = false,
}
  claim if @view.wind is none { @course?.wind_angle is none }
  claim if @permission is not none { @course is not none }
  claim if @lost_angle is not none { @view.wind is none and @course is not none }
  claim every method except [confirm] { @permission is none or @permission == old @permission }

  // Not even standby makes the pilot forget the wind that it lost.
  claim every method except [
    observe,
    fall_back_to_compass,
    recover_from_blind_gybe,
    give_up_tack,
    time_tack,
  ] { @lost_wind_from == old @lost_wind_from }

  // No order can put off the end of a stalled tack.
  claim every method except [observe, standby, time_tack, give_up_tack] {
    @time_in_tack == old @time_in_tack
  }

spec fn is_by_the_lee(wind: Angle, tack: Tack) -> Bool {
  if tack is :starboard { wind < -90 } else { wind > 90 }
}

// How far off the wind a turn would leave the boat. It's over 180 if the wind has passed the stern,
// and negative if it has passed the bow.
spec fn off_wind(wind: Angle, tack: Tack, turn: Degrees) -> Degrees {
  now = if tack is :starboard { wind - turn } else { turn - wind }
  if is_by_the_lee(wind, tack) { now + 360 } else { now }
}

// The same just as the boom swings in a gybe, when the wind is 175 degrees off on the new side.
spec fn off_swung_wind(tack: Tack, turn: Degrees) -> Degrees {
  off_wind(if tack is :starboard { 175 } else { -175 }, tack, turn).abs()
}

// Whether a turn takes the bow toward the wind, and so the stern away from it.
spec fn heads_up(tack: Tack, turn: Degrees) -> Bool {
  if tack is :starboard { turn > 0 } else { turn < 0 }
}

// How far she has to turn for the quick wind to be at the course's angle, or none by compass.
spec fn turn_to_target(current: Course, view: View) -> Degrees? {
  current.long_way
    + angles.shortest((try view.wind).quick - (try current.wind_angle) - current.long_way)
}

// How far off the wind that leaves her. It's negative past the bow, and over 180 past the stern.
spec fn target_off_wind(ordered: Course?, view: View) -> Degrees? {
  off_wind((try view.wind).quick, view.tack, try turn_to_target(try ordered, view))
}

spec fn is_tack_by_wind(ordered: Course?, view: View) -> Bool {
  target_off_wind(ordered, view) is some(end) and end < 0
}

spec fn is_gybe_by_wind(ordered: Course?, view: View) -> Bool {
  target_off_wind(ordered, view) is some(end) and end.abs() >= 180
}

// How far off the quick wind the target is, or by compass the heading.
spec fn Helm.course_off_wind(self) -> Degrees? {
  target_off_wind(@course, @view)
    else off_wind((try @view.wind).quick, @view.tack, (try @course).wanted_turn(@view))
}

spec fn Helm.is_too_deep(self, current: Course) -> Bool {
  @view.wind is some(wind)
    and off_wind(wind.quick, @view.tack, current.wanted_turn(@view)).abs() > 170
}

// Where the quick wind is or last was, or none if the pilot has never had any idea.
spec fn Helm.last_wind_from(self) -> Bearing? {
  wind = @view.wind else return @lost_wind_from
  angles.bearing(@view.heading + wind.quick)
}

// The wind angle that the pilot steers by, or that it can go back to when the wind returns.
pub spec fn Helm.kept_angle(self) -> Angle? { @course?.wind_angle else @lost_angle }

// Whether the way back to the lost angle is a gybe the same way round as the turn that's left.
spec fn Helm.goes_on_gybing(self, view: View) -> Bool {
  left = @course?.wanted_turn(@view) else return false
  angle = @lost_angle else return false
  wind = view.wind else return false
  end = off_wind(wind.quick, view.tack, left + angles.shortest(wind.quick - angle - left))
  is_to_port = (end > 0) == (view.tack is :starboard)
  end.abs() >= 180 and is_to_port == (left < 0)
}

spec fn is_in_tack(view: View, ordered: Course?) -> Bool {
  ordered is some(current)
    and view.wind is some(wind)
    and -45 <= wind.quick <= 45
    and (off_wind(wind.quick, view.tack, current.wanted_turn(view)) < 0
      or is_tack_by_wind(ordered, view))
}

// Whether a step that ends with `view` is spent in a tack from beginning to end.
spec fn Helm.stays_in_tack(self, view: View) -> Bool {
  is_in_tack(@view, @course) and is_in_tack(view, @course.map(current => followed(current, view)))
}

// Only claims use this. It isn't a spec function, since `follow` has a guard.
fn followed(before: Course, view: View) -> Course {
  var current = before
  current.follow(view)
  current
}

// Whether the course is 60 degrees off the wind on the boat's own side, with no gybe in prospect.
spec fn Helm.is_bearing_away(self, by_wind: Bool) -> Bool {
  angle: Degrees = if @view.tack is :starboard { 60 } else { -60 }
  @course is some(current)
    and @view.wind is some(wind)
    and (@view.heading + wind.steady - angle - current.heading) % 360 == 0
    and current.wind_angle == (if by_wind { some(angle) } else { none })
    and (not by_wind or target_off_wind(current, @view) == 60)
    and @held is none
    and not @may_gybe()
}

pub fn Helm.new(view: View) -> Helm { Helm { view } }

pub fn Helm.may_gybe(self) -> Bool { @permission is not none }

pub fn Helm.standby(edit self) {
  claim @course is none and @held is none
  claim @time_in_tack == 0s and not @has_missed_tack

  self = Helm { view: @view, lost_wind_from: @lost_wind_from, last_number: @last_number }
}

// Returns how far the pilot means to turn from the present heading, or none in standby.
pub fn Helm.turn(self) -> Degrees? {
  claim if result is some(turn) and @view.wind is some(wind) and not @may_gybe() {
    off_wind(wind.quick, @view.tack, turn).abs() <= 170
  }

  spec is_gybing = @may_gybe() and is_gybe_by_wind(@course, @view)
  claim if result is some(turn) and @course is some(current) and not @is_too_deep(current) {
    is_gybing or (@view.heading + turn - current.heading) % 360 == 0
  }

  // In a confirmed gybe to a wind angle, it always aims past the stern, and that way round.
  claim if is_gybing and @view.wind is some(wind) and target_off_wind(@course, @view) is some(end) {
    result is some(turn)
      and off_wind(wind.quick, @view.tack, turn) * (if end > 0 { 1 } else { -1 }) >= 190
  }

  // The harm, without the boom or the margin: no part of the turn puts the wind dead astern.
  claim if result is some(turn) and @view.wind is some(wind) and not @may_gybe() {
    if not is_by_the_lee(wind.quick, @view.tack) {
      every part: Degrees {
        if 0 < part <= turn or turn <= part < 0 {
          (wind.quick - part) % 360 != 180 and (wind.quick - part) % 360 != -180
        }
      }
    }
  }

  (try @course).safe_turn(@view, @may_gybe())
}

// Returns none if the order needs the wind, and there isn't any.
fn Helm.plan(self, order: Order) -> Course? {
  // Turns add to any that's under way, so three turns of 10 make 30.
  under_way = @turn() else 0
  match order {
    :hold_heading => Course.after(0, @view)
    :heading(bearing) => Course.after(angles.shortest(bearing - @view.heading), @view)
    :hold_angle => Course.by_wind(0, @view)
    :angle(angle) => Course.at_angle(angle, try @view.trusted_angle(), @view)
    :turn(by) => {
      // A tack or a gybe is reckoned from the target, so that it goes the way that was ordered.
      if @aim() is some(aim) and not course.is_on_side(aim - by, @view.tack) {
        return Course.to_target(aim - by, @view)
      }

      turn = under_way + by
      if @course?.wind_angle is none {
        Course.after(turn, @view)
      } else {
        Course.by_wind(turn, @view)
      }
    }
    :tack | :gybe => {
      if @aim() is some(aim) {
        return Course.to_target(mirrored(aim, order, @view.tack), @view)
      }

      Course.after(turn_by_compass(order, under_way, try @view.wind, @view.tack), @view)
    }
  }
}

// Returns as much of the target as the pilot can safely steer for, or none if there's no target.
fn Helm.aim(self) -> Degrees? {
  target = try (try @course).target(@view)
  now = try @view.trusted_angle()
  now - stern.safe_turn(try @view.sail_angle(), now - target, @may_gybe())
}

// Returns the target that's as far off the wind on the other side, by a tack or else by a gybe.
fn mirrored(angle: Degrees, order: Order, tack: Tack) -> Degrees {
  depth = angles.shortest(angle).abs()
  (if order is :tack { -depth } else { 360 - depth }) * tack.sign
}

// Returns the turn for a tack or a gybe to a heading. It mirrors the steady wind, unless that's so
// far out that she wouldn't end up on the other side, since a heading never catches up.
fn turn_by_compass(order: Order, under_way: Degrees, wind: WindAngles, tack: Tack) -> Degrees {
  steady = stern.sail_angle(wind.steady, tack)
  quick = stern.sail_angle(wind.quick, tack)
  turn = steady - mirrored(steady - under_way, order, tack)
  end = (quick - turn) * tack.sign
  gets_there = if order is :tack { -180 < end < 0 } else { end >= 180 }
  if gets_there { turn } else { quick - mirrored(quick - under_way, order, tack) }
}

fn danger(order: Order, planned: Course, view: View) -> Danger? {
  // A tack needs no confirmation, since the pilot stops short of any gybe that lies beyond it.
  if order is :tack | :hold_heading | :hold_angle { return none }

  // This is a gybe, even if a gust means that the turn wouldn't make one just now.
  if order is :gybe or planned.is_past_stern(view) { return :gybe }

  turn = planned.wanted_turn(view)
  if turn == 0 or planned.is_past_bow(view) { return none }
  angle = view.sail_angle() else return :no_wind
  if stern.is_gybe(angle, turn) { :gybe } else { none }
}

// Obeys an order, or holds it and carries on as before. Either way, an earlier held one is dropped.
pub fn Helm.order(edit self, order: Order) -> Outcome {
  claim if result is :obeyed { not @may_gybe() } else { @course == old @course }
  claim @has_missed_tack == (old @has_missed_tack and result is not :obeyed)
  claim @lost_angle == if result is :obeyed { none } else { old @lost_angle }
  claim if result is :needs_wind { identical(self, old self) }

  // With the wind, a gybe is always held, and so is an angle from one broad reach to the other.
  claim if @view.wind is some(wind) {
    is_across = order is :angle(angle)
      and angle * @view.tack.sign < -105
      and off_wind(wind.quick, @view.tack, 0) > 105
    if order is :gybe or is_across { result is :held(request) and request.danger is :gybe }
  }

  // Nor is any other angle or turn obeyed if its target is past the stern.
  claim if order is :angle(_) | :turn(_) and result is :obeyed {
    if target_off_wind(@course, @view) is some(end) { end.abs() < 180 }
  }

  // With the wind, a tack is always obeyed, and it leads by the bow in either mode.
  claim if order is :tack and @view.wind is not none {
    result is :obeyed and @course_off_wind() is some(end) and -180 <= end <= 0
  }

  // Any other order that would gybe is never obeyed, and a safe change of heading always is.
  claim if result is :obeyed and @course is some(current) and current.wanted_turn(@view) != 0 {
    @view.wind is some(wind)
      and (off_wind(wind.quick, @view.tack, current.wanted_turn(@view)).abs() < 180
        or order is :tack
        or (target_off_wind(current, @view) is some(end) and -180 < end < 0))
  }

  claim if order is :heading(bearing) and @view.wind is some(wind) {
    if off_wind(wind.quick, @view.tack, angles.shortest(bearing - @view.heading)).abs() < 180 {
      result is :obeyed and @course?.heading == bearing
    }
  }

  // All of a turn is added to what was under way, however far that comes to. In a tack by the wind,
  // it's added to the target, unless that was so deep that it may have been cut short.
  claim if order is :turn(by) and result is :obeyed {
    @course?.wanted_turn(@view) == ((old self).turn() else 0) + by
      or (is_tack_by_wind(@course, @view)
        and target_off_wind(old @course, @view) is some(was)
        and (was.abs() > 140 or target_off_wind(@course, @view) == was - by * @view.tack.sign))
  }

  planned = @plan(order) else return :needs_wind
  if danger(order, planned, @view) is some(reason) {
    @last_number += 1
    request = Held { number: @last_number, order, danger: reason, time_left: time_to_confirm }
    @held = request
    return :held(request)
  }

  @course = planned
  @held = none
  @permission = none
  @lost_angle = none
  @has_missed_tack = false
  :obeyed
}

pub fn Helm.confirm(edit self, number: Int) -> Outcome {
  claim if result is :obeyed {
    (old @held)?.number == number and @held is none and not @has_missed_tack
  } else {
    identical(self, old self)
  }

  claim if result is :obeyed { @lost_angle is none }

  // A confirmed `GYBE` always leads past the stern, and any course that does so has permission.
  claim if result is :obeyed and @course_off_wind() is some(end) {
    (end >= 180 or (old @held)?.order != :gybe) and (@may_gybe() or end.abs() < 180)
  }

  claim if result is :obeyed and @permission is some(given) {
    given.held_for == (old @held)?.danger
  }

  // The right number always does, for a pilot that has the wind.
  claim if (old @held)?.number == number and @view.wind is not none { result is :obeyed }

  request = @held else return :nothing_to_confirm
  if request.number != number { return :nothing_to_confirm }
  planned = @plan(request.order) else return :needs_wind
  @course = planned
  @held = none
  may_need_it = planned.leads_to_gybe(@view) or planned.is_turning_by_compass(@view)
  @permission = if may_need_it { Permission { held_for: request.danger } } else { none }
  @lost_angle = none
  @has_missed_tack = false
  :obeyed
}

// Moves on by one step, and returns whether it gave up a tack.
pub fn Helm.observe(edit self, view: View, resumes_wind: Bool) -> Bool {
  claim @view == view

  // When the wind returns, the pilot goes back to its angle, if it's set to. It takes the way round
  // that's nearest to the turn that she has left.
  spec goes_back = resumes_wind and view.wind is not none and old @lost_angle is not none
  claim if view.wind is none { @lost_angle == (old self).kept_angle() }
  claim if goes_back and view.wind is some(wind) and old @lost_angle is some(angle) {
    @course is some(current)
      and current.wind_angle == angle
      and (wind.steady - current.wanted_turn(view) - angle) % 360 == 0
      and turn_to_target(current, view) is some(turn)
      and (old @course)?.wanted_turn(old @view) is some(left)
      and (turn - left).abs() <= 180
  }

  // Going back keeps a permission to gybe only for the way that she was confirmed to turn.
  spec turns_back = goes_back and not (old self).goes_on_gybing(view)
  claim if turns_back { not @may_gybe() }
  claim if goes_back and @may_gybe() { is_gybe_by_wind(@course, view) }

  // The harm: a pilot that was steering by the wind, and has it, is never left on the compass.
  claim if resumes_wind and view.wind is not none and (old self).kept_angle() is not none {
    @course?.wind_angle is not none
  }

  // A swing of the boom uses up the permission, unless the wind is forward of the beam.
  claim if view.tack != old @view.tack and @may_gybe() {
    if view.wind is some(wind) {
      wind.quick.abs() <= 90
    } else if @lost_wind_from is some(from) {
      angles.shortest(from - view.heading).abs() <= 90
    }
  }

  // A pilot that never had the wind goes by the turn. The permission outlasts a swing only if she
  // was turning as in a tack, and wasn't ordered the other way. In a steady wind, no gybe is so.
  claim if view.tack != old @view.tack and view.wind is none and @may_gybe() {
    if (old self).last_wind_from() is none {
      heads_up(old @view.tack, angles.shortest(view.heading - old @view.heading))
        and (old self).turn() is some(turn)
        and not heads_up(old @view.tack, -turn)
    }
  }

  // With the wind forward of the beam, a confirmed gybe that's still ahead keeps its permission.
  claim if (old self).may_gybe()
      and not turns_back
      and view.wind is some(wind)
      and wind.quick.abs() <= 90 {
    if @course is some(current)
        and off_wind(wind.quick, view.tack, current.wanted_turn(view)).abs() >= 180 {
      @may_gybe() or @has_missed_tack
    }
  }

  // However the wind moves, a target that's past the stern keeps it until she gybes.
  claim if (old self).may_gybe() and not turns_back and view.wind is some(wind) {
    if is_gybe_by_wind(@course, view) and (view.tack == old @view.tack or wind.quick.abs() <= 90) {
      @may_gybe()
    }
  }

  // By compass, a confirmed gybe keeps it until the boom swings, or she reaches her heading.
  claim if (old @permission)?.held_for == :gybe and view.tack == old @view.tack and not result {
    if old @course is some(was) and @course is some(current) and current.wind_angle is none {
      left = current.wanted_turn(view)
      was_left = if view.wind is none {
        (old self).turn() else 0
      } else {
        was.wanted_turn(old @view)
      }

      @may_gybe() or left.abs() <= 1 or (left < 0) != (was_left < 0)
    }
  }

  // Once the wind is lost, the pilot keeps to the heading that it was steering for, unless the boom
  // swings and leaves that heading across the wind.
  claim if view.wind is none and (old self).turn() is some(turn) {
    kept = angles.bearing(old @view.heading + turn)
    if @course?.heading != kept {
      view.tack != old @view.tack
        and @turn() is some(rest)
        and off_swung_wind(view.tack, rest) == 170
    }
  }

  // The wind that was lost is remembered, until a swing of the boom shows it astern.
  spec remembered = (old self).last_wind_from()
  claim if view.wind is none {
    shown = angles.bearing(view.heading + if view.tack is :starboard { 175 } else { -175 })
    @lost_wind_from == remembered or (view.tack != old @view.tack and @lost_wind_from == shown)
  }

  // With the lost wind forward of the beam, not even a swing of the boom changes either of those.
  claim if view.wind is none and remembered is some(from) {
    if angles.shortest(from - view.heading).abs() <= 90 {
      @lost_wind_from == from
        and @course?.heading
          == (old self).turn().map(turn => angles.bearing(old @view.heading + turn))
    }
  }

  // If the boom swings with the lost wind abaft the beam, the pilot isn't left aiming to gybe
  // again.
  claim if view.tack != old @view.tack and view.wind is none and @lost_wind_from is some(from) {
    if angles.shortest(from - view.heading).abs() > 90 and @turn() is some(turn) {
      off_swung_wind(view.tack, turn) < 180
    }
  }

  // A tack is given up in the step that completes its minute, and in no other.
  spec is_stalled = (old self).stays_in_tack(view)
  spec is_missed = is_stalled and old @time_in_tack + 100ms >= 60s
  claim result == is_missed
  claim @has_missed_tack == (is_missed or old @has_missed_tack)
  claim if is_missed { @is_bearing_away((old @course)?.wind_angle is not none) }
  claim if is_missed { @alarm() == :missed_tack }
  claim if @course is not none {
    @time_in_tack == if is_stalled and not is_missed { old @time_in_tack + 100ms } else { 0s }
  }

  claim if view.wind is not none and not is_missed and not goes_back {
    @course == (old @course).map(current => followed(current, view))
  }

  step = @step_to(view, resumes_wind)
  @age_held_order(view)
  match (step.before.wind, view.wind) {
    (some(_), none) => @fall_back_to_compass(view, step)
    (none, some(_)) => @go_back_to_wind_angle(view, step)
    else => @view = view
  }

  if edit @course is some(current) { current.follow(view) } else { return false }
  @recover_from_blind_gybe(step)
  @review_permission(step)
  @watch_for_gybe_risk()
  @time_tack(step)
}

// How things stood as a step began.
data Step {
  before: View,
  turn_left: Degrees,  // If the step has no wind, this is only as much as was known to be safe.
  was_tacking: Bool,
  goes_back: Bool,  // whether it takes the pilot back to its wind angle
}

fn Helm.step_to(self, view: View, resumes_wind: Bool) -> Step {
  Step {
    before: @view,
    turn_left: (if view.wind is none { @turn() } else { @course?.wanted_turn(@view) }) else 0,
    was_tacking: @is_tacking(),
    goes_back: resumes_wind and view.wind is not none and @lost_angle is not none,
  }
}

// An order that was given in other circumstances would mean something else now.
fn Helm.age_held_order(edit self, view: View) {
  edit request = @held else return
  request.time_left -= tick.length
  has_wind_changed = (view.wind is none) != (@view.wind is none)
  if request.time_left <= 0s or view.tack != @view.tack or has_wind_changed { @held = none }
}

// Takes in the first view with no wind, and steers for the last heading that was known to be safe.
// That finishes a turn that's under way, so the boat isn't left head to wind or dead downwind.
fn Helm.fall_back_to_compass(edit self, view: View, step: Step) {
  proved require view.wind is none

  @lost_wind_from = @view.wind.map(last => angles.bearing(@view.heading + last.quick))
  if @course is some(current) {
    @lost_angle = current.wind_angle
    @course = Course.after(step.turn_left, step.before)
  }

  @view = view
}

// Takes in the first view that has the wind again. She goes back by the shorter way from the end of
// the turn that she has left.
fn Helm.go_back_to_wind_angle(edit self, view: View, step: Step) {
  proved require view.wind is not none

  @view = view
  if @lost_angle.take() is some(angle) and step.goes_back and view.sail_angle() is some(now) {
    @course = Course.at_angle(angle, now - step.turn_left, view)
  }
}

// Returns how far her bow swung in the step.
fn Helm.turned(self, step: Step) -> Degrees { angles.shortest(@view.heading - step.before.heading) }

// Returns whether the boom swung in a gybe, and not in a tack.
fn Helm.has_gybed(self, step: Step) -> Bool {
  if @view.tack == step.before.tack { return false }
  if @view.wind is some(wind) { return wind.quick.abs() > 90 }
  if @lost_wind_from is some(from) { return angles.shortest(from - @view.heading).abs() > 90 }

  // A pilot that never had the wind goes by the way that she's turning. In a confirmed turn, the
  // order shows that better than one step in waves does.
  (if @may_gybe() { step.turn_left } else { @turned(step) }) * @view.tack.sign > 0
}

// A gybe shows where the wind is, even without the sensor. If going on to the heading would now
// take another, she stays on the new side, and the rudder is checked by that wind.
fn Helm.recover_from_blind_gybe(edit self, step: Step) {
  if @view.wind is not none or not @has_gybed(step) { return }
  turn = @course?.wanted_turn(@view) else return
  angle = stern.after_gybe * @view.tack.sign
  if stern.is_gybe(angle, turn) {
    @course = Course.after(stern.safe_turn(angle, turn, false), @view)
    @lost_wind_from = angles.bearing(@view.heading + angle)
  }
}

fn Helm.review_permission(edit self, step: Step) {
  if @permission is some(given) and @course is some(current) and @ends(given, current, step) {
    @permission = none
  }
}

// Returns whether the step ends a permission to gybe on the way to the current course.
fn Helm.ends(self, given: Permission, current: Course, step: Step) -> Bool {
  // It covers one gybe.
  if @has_gybed(step) { return true }

  // A wave or her own way can gybe her against the order, and that uses it up too.
  has_no_idea = @view.wind is none and @lost_wind_from is none
  has_boom_swung = @view.tack != step.before.tack
  if has_no_idea and has_boom_swung and @turned(step) * @view.tack.sign >= 0 { return true }

  // Going back to a wind angle may only carry on the turn that was confirmed.
  if step.goes_back and not current.gybes_along(step.turn_left, @view) { return true }

  // Otherwise it lasts while the pilot can see that there's a gybe ahead.
  if current.leads_to_gybe(@view) { return false }

  // A turn that was held only for want of the wind loses it once the wind shows that it's no gybe.
  if given.held_for is :no_wind and @view.wind is not none { return true }

  // By compass, it lasts until she's on her heading, even if a gust puts off the gybe.
  has_overshot = (step.turn_left < 0) != (current.wanted_turn(@view) < 0)
  has_overshot or not current.is_turning_by_compass(@view)
}

fn Helm.watch_for_gybe_risk(edit self) {
  current = @course else return
  shortfall = (current.wanted_turn(@view) - current.safe_turn(@view, @may_gybe())).abs()
  @is_cut_short = shortfall > if @is_cut_short { 0 } else { alarm_threshold }
}

fn Helm.is_tacking(self) -> Bool { @course is some(current) and current.is_tacking(@view) }

// Returns whether it gave up the tack. A step counts only if she was in it at both of its ends.
fn Helm.time_tack(edit self, step: Step) -> Bool {
  @time_in_tack = if step.was_tacking and @is_tacking() { @time_in_tack + tick.length } else { 0s }
  if @time_in_tack < time_to_tack { return false }
  @give_up_tack()
  true
}

// Bears away on the side that she's on. Nothing is kept of the old course, nor of a held order.
fn Helm.give_up_tack(edit self) {
  wind = @view.wind else panic("a tack is timed only while there's wind")
  angle = recovery_angle * @view.tack.sign
  recovery = if @course?.wind_angle is none {
    some(Course.after(wind.steady - angle, @view))
  } else {
    Course.to_target(angle, @view)
  }

  self = Helm { view: @view, course: recovery, last_number: @last_number, has_missed_tack: true }
}

pub fn Helm.alarm(self) -> Alarm? {
  claim (result == :no_wind) == (@view.wind is none)
  claim if @has_missed_tack { result is not none } else { result != :missed_tack }

  if @view.wind is none { return :no_wind }
  if @is_cut_short { return :gybe_risk }
  if @has_missed_tack { :missed_tack } else { none }
}

// Has the last word on the rudder. `swing` is how much further the boat is expected to turn.
pub fn Helm.safe_rudder(self, swing: Degrees, wanted: Degrees) -> Degrees {
  // On the brink of a gybe that wasn't confirmed, the rudder always turns the boat away from it.
  claim if @view.wind is some(wind)
      and not @may_gybe()
      and off_wind(wind.quick, @view.tack, 0) > 175 {
    if @view.tack is :starboard { result > 0 } else { result < 0 }
  }

  // Without the wind, it does the same by the wind that was lost, unless the course is that deep.
  claim if @view.wind is none and @lost_wind_from is some(from) and @course is some(current) {
    wind = angles.shortest(from - @view.heading)
    if off_wind(wind, @view.tack, current.wanted_turn(@view)).abs() > 175 {
      result == wanted
    } else if off_wind(wind, @view.tack, 0) > 175 {
      if @view.tack is :starboard { result > 0 } else { result < 0 }
    }
  }

  // Any turn that's confirmed without the wind may gybe, but only if its course calls for that.
  if @may_gybe() and @course is some(current) and current.leads_to_gybe(@view) { return wanted }
  angle = @view.sail_angle() else @remembered_sail_angle() else return wanted
  stern.safe_rudder(angle, @view.tack, swing, wanted)
}

// A pilot with no wind can still overshoot its heading into a gybe, so it goes by the wind that it
// lost. Returns none if that would keep the boat from the heading itself.
fn Helm.remembered_sail_angle(self) -> SailAngle? {
  angle = stern.sail_angle(angles.shortest((try @lost_wind_from) - @view.heading), @view.tack)
  end = angle - (try @course).wanted_turn(@view)
  if end.abs() <= stern.brink { angle } else { none }
}
