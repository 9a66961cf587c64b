// Keeps the stern off the wind unless the pilot may gybe, and notes when that cuts a course short.
part of helm

// The alarm waits until the course is cut short by this much, so that it doesn't flicker.
const alarm_threshold: Degrees = 2

spec fn Helm.is_too_deep(self, current: Course) -> Bool {
  @view.wind is some(wind)
    and off_wind(wind.quick, @view.tack, current.wanted_turn(@view)).abs() > 170
}

// Returns how far the pilot means to turn from the present heading, or none in standby.
pub fn Helm.turn(self) -> Degrees? {
  claim if result is some(turn) and @view.wind is some(wind) and not @may_gybe() {
    off_wind(wind.quick, @view.tack, turn).abs() <= 170
  }

  spec is_gybing = @may_gybe() and is_gybe_by_wind(@course, @view)
  claim if result is some(turn) and @course is some(current) and not @is_too_deep(current) {
    is_gybing or (@view.heading + turn - current.heading()) % 360 == 0
  }

  // In a confirmed gybe to a wind angle, it always aims past the stern, and that way round.
  claim if is_gybing and @view.wind is some(wind) and target_off_wind(@course, @view) is some(end) {
    result is some(turn)
      and off_wind(wind.quick, @view.tack, turn) * (if end > 0 { 1 } else { -1 }) >= 190
  }

  // The harm, without the boom or the margin: no part of the turn puts the wind dead astern.
  claim if result is some(turn) and @view.wind is some(wind) and not @may_gybe() {
    if not is_by_the_lee(wind.quick, @view.tack) {
      every part: Degrees {
        if 0 < part <= turn or turn <= part < 0 {
          (wind.quick - part) % 360 != 180 and (wind.quick - part) % 360 != -180
        }
      }
    }
  }

  (try @course).safe_turn(@view, @may_gybe())
}

fn Helm.watch_for_gybe_risk(edit self) {
  current = @course else return
  shortfall = (current.wanted_turn(@view) - current.safe_turn(@view, @may_gybe())).abs()
  @is_cut_short = shortfall > if @is_cut_short { 0 } else { alarm_threshold }
}

// Has the last word on the rudder. `swing` is how much further the boat is expected to turn.
pub fn Helm.safe_rudder(self, swing: Degrees, wanted: Degrees) -> Degrees {
  // On the brink of a gybe that wasn't confirmed, the rudder always turns the boat away from it.
  claim if @view.wind is some(wind)
      and not @may_gybe()
      and off_wind(wind.quick, @view.tack, 0) > 175 {
    if @view.tack is :starboard { result > 0 } else { result < 0 }
  }

  // Without the wind, it does the same by the wind that was lost, unless the course is that deep.
  claim if @view.wind is none and @lost_wind_from is some(from) and @course is some(current) {
    wind = angles.shortest(from - @view.heading)
    if off_wind(wind, @view.tack, current.wanted_turn(@view)).abs() > 175 {
      result == wanted
    } else if off_wind(wind, @view.tack, 0) > 175 {
      if @view.tack is :starboard { result > 0 } else { result < 0 }
    }
  }

  // Any turn that's confirmed without the wind may gybe, but only if its course calls for that.
  if @may_gybe() and @course is some(current) and current.is_angle_or_heading_past_stern(@view) {
    return wanted
  }

  angle = @view.sail_angle() else @remembered_sail_angle() else return wanted
  stern.safe_rudder(angle, @view.tack, swing, wanted)
}

// A pilot with no wind can still overshoot its heading into a gybe, so it goes by the wind that it
// lost. Returns none if that would keep the boat from the heading itself.
fn Helm.remembered_sail_angle(self) -> SailAngle? {
  angle = stern.sail_angle(angles.shortest((try @lost_wind_from) - @view.heading), @view.tack)
  end = angle - (try @course).wanted_turn(@view)
  if end.abs() <= stern.brink { angle } else { none }
}
