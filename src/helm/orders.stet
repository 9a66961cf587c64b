// Works out the course that an order asks for, and obeys it or holds it until it's confirmed.
part of helm

const time_to_confirm = 30s

pub type Turn = Degrees where -180 <= it <= 180

pub type Order =
  | hold_heading
  | heading(Bearing)
  | hold_angle
  | angle(Angle)
  | turn(Turn)
  | tack
  | gybe

// Why a turn has to be confirmed. Without the wind, any turn might be a gybe.
pub type Danger = gybe | no_wind

// An order that's waiting to be confirmed by its number.
pub data Held { number: Int, order: Order, danger: Danger, time_left: Duration }

pub type Outcome = obeyed | held(Held) | needs_wind | nothing_to_confirm

// Returns none if the order needs the wind, and there isn't any.
fn Helm.plan(self, order: Order) -> Course? {
  // Turns add to any that's under way, so three turns of 10 make 30.
  under_way = @turn() else 0
  match order {
    :hold_heading => Course.after(0, @view)
    :heading(bearing) => Course.after(angles.shortest(bearing - @view.heading), @view)
    :hold_angle => Course.by_wind(0, @view)
    :angle(angle) => Course.at_angle(angle, try @view.trusted_angle(), @view)
    :turn(by) => {
      // A tack or a gybe is reckoned from the end angle, so that it goes the way that was ordered.
      if @safe_end_angle() is some(end) and not course.is_on_side(end - by, @view.tack) {
        return Course.to_end_angle(end - by, @view)
      }

      turn = under_way + by
      if @course?.wind_angle() is none {
        Course.after(turn, @view)
      } else {
        Course.by_wind(turn, @view)
      }
    }
    :tack | :gybe => {
      if @safe_end_angle() is some(end) {
        return Course.to_end_angle(mirrored(end, order, @view.tack), @view)
      }

      Course.after(turn_by_compass(order, under_way, try @view.wind, @view.tack), @view)
    }
  }
}

// Returns the course's end angle, cut short of any gybe that isn't allowed, or none by compass.
fn Helm.safe_end_angle(self) -> Degrees? {
  end = try (try @course).end_angle(@view)
  now = try @view.trusted_angle()
  now - stern.safe_turn(try @view.sail_angle(), now - end, @may_gybe())
}

// Returns the end angle that's as far off the wind on the other side, by a tack or else by a gybe.
fn mirrored(angle: Degrees, order: Order, tack: Tack) -> Degrees {
  depth = angles.shortest(angle).abs()
  (if order is :tack { -depth } else { 360 - depth }) * tack.sign
}

// Returns the turn for a tack or a gybe to a heading. It mirrors the damped wind, unless that's so
// far out that she wouldn't end up on the other side, since a heading never catches up.
fn turn_by_compass(order: Order, under_way: Degrees, wind: WindAngles, tack: Tack) -> Degrees {
  damped = stern.sail_angle(wind.damped, tack)
  quick = stern.sail_angle(wind.quick, tack)
  turn = damped - mirrored(damped - under_way, order, tack)
  end = (quick - turn) * tack.sign
  gets_there = if order is :tack { -180 < end < 0 } else { end >= 180 }
  if gets_there { turn } else { quick - mirrored(quick - under_way, order, tack) }
}

fn danger(order: Order, planned: Course, view: View) -> Danger? {
  // A tack needs no confirmation, since the pilot stops short of any gybe that lies beyond it.
  if order is :tack | :hold_heading | :hold_angle { return none }

  // This is a gybe, even if a gust means that the turn wouldn't make one just now.
  if order is :gybe or planned.is_angle_past_stern(view) { return :gybe }

  turn = planned.wanted_turn(view)
  if turn == 0 or planned.is_angle_past_bow(view) { return none }
  angle = view.sail_angle() else return :no_wind
  if stern.is_gybe(angle, turn) { :gybe } else { none }
}

// Obeys an order, or holds it and carries on as before. Either way, an earlier held one is dropped.
pub fn Helm.order(edit self, order: Order) -> Outcome {
  claim if result is :obeyed { not @may_gybe() } else { @course == old @course }
  claim @has_missed_tack == (old @has_missed_tack and result is not :obeyed)
  claim @lost_angle == if result is :obeyed { none } else { old @lost_angle }
  claim if result is :needs_wind { identical(self, old self) }

  // With the wind, a gybe is always held, and so is an angle from one broad reach to the other.
  claim if @view.wind is some(wind) {
    is_across = order is :angle(angle)
      and angle * @view.tack.sign < -105
      and off_wind(wind.quick, @view.tack, 0) > 105
    if order is :gybe or is_across { result is :held(request) and request.danger is :gybe }
  }

  // Nor is any other angle or turn obeyed if its target is past the stern.
  claim if order is :angle(_) | :turn(_) and result is :obeyed {
    if target_off_wind(@course, @view) is some(end) { end.abs() < 180 }
  }

  // With the wind, a tack is always obeyed, and it leads by the bow in either mode.
  claim if order is :tack and @view.wind is not none {
    result is :obeyed and @course_off_wind() is some(end) and -180 <= end <= 0
  }

  // Any other order that would gybe is never obeyed, and a safe change of heading always is.
  claim if result is :obeyed and @course is some(current) and current.wanted_turn(@view) != 0 {
    @view.wind is some(wind)
      and (off_wind(wind.quick, @view.tack, current.wanted_turn(@view)).abs() < 180
        or order is :tack
        or (target_off_wind(current, @view) is some(end) and -180 < end < 0))
  }

  claim if order is :heading(bearing) and @view.wind is some(wind) {
    if off_wind(wind.quick, @view.tack, angles.shortest(bearing - @view.heading)).abs() < 180 {
      result is :obeyed and @course?.heading() == bearing
    }
  }

  // All of a turn is added to what was under way, however far that comes to. In a tack by the wind,
  // it's added to the target, unless that was so deep that it may have been cut short.
  claim if order is :turn(by) and result is :obeyed {
    @course?.wanted_turn(@view) == ((old self).turn() else 0) + by
      or (is_tack_by_wind(@course, @view)
        and target_off_wind(old @course, @view) is some(was)
        and (was.abs() > 140 or target_off_wind(@course, @view) == was - by * @view.tack.sign))
  }

  planned = @plan(order) else return :needs_wind
  if danger(order, planned, @view) is some(reason) {
    @last_number += 1
    request = Held { number: @last_number, order, danger: reason, time_left: time_to_confirm }
    @held = request
    return :held(request)
  }

  @course = planned
  @held = none
  @permission = none
  @lost_angle = none
  @has_missed_tack = false
  :obeyed
}

pub fn Helm.confirm(edit self, number: Int) -> Outcome {
  claim if result is :obeyed {
    (old @held)?.number == number and @held is none and not @has_missed_tack
  } else {
    identical(self, old self)
  }

  claim if result is :obeyed { @lost_angle is none }

  // A confirmed `GYBE` always leads past the stern, and any course that does so has permission.
  claim if result is :obeyed and @course_off_wind() is some(end) {
    (end >= 180 or (old @held)?.order != :gybe) and (@may_gybe() or end.abs() < 180)
  }

  claim if result is :obeyed and @permission is some(given) {
    given.held_for == (old @held)?.danger
  }

  // The right number always does, for a pilot that has the wind.
  claim if (old @held)?.number == number and @view.wind is not none { result is :obeyed }

  request = @held else return :nothing_to_confirm
  if request.number != number { return :nothing_to_confirm }
  planned = @plan(request.order) else return :needs_wind
  @course = planned
  @held = none
  may_need_it =
    planned.is_angle_or_heading_past_stern(@view) or planned.is_turning_by_compass(@view)
  @permission = if may_need_it { Permission { held_for: request.danger } } else { none }
  @lost_angle = none
  @has_missed_tack = false
  :obeyed
}

// An order that was given in other circumstances would mean something else now.
fn Helm.age_held_order(edit self, view: View) {
  edit request = @held else return
  request.time_left -= tick.length
  has_wind_changed = (view.wind is none) != (@view.wind is none)
  if request.time_left <= 0s or view.tack != @view.tack or has_wind_changed { @held = none }
}

// A held order lasts for its time, unless the boom swings, the wind is lost or found, or a tack is
// missed.
spec fn drops_stale_order(before: Helm, after: Helm) -> Bool {
  request = before.held else return after.held is none
  is_stale = request.time_left <= 100ms
    or has_swung(before, after)
    or (after.view.wind is none) != (before.view.wind is none)
    or before.misses_tack(after.view)
  if is_stale { return after.held is none }
  after.held == Held { ..request, time_left: request.time_left - 100ms }
}
