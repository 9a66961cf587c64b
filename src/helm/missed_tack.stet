// Times a tack, and gives up one that has stalled.
part of helm

const time_to_tack = 60s

// After a missed tack, the pilot bears away to this far off the wind.
const recovery_angle: Degrees = 60

fn Helm.is_tacking(self) -> Bool { @course is some(current) and current.is_tacking(@view) }

// A step counts only if she was in the tack at both of its ends.
fn Helm.time_tack(edit self, step: Step) -> StepOutcome {
  @time_in_tack = if step.was_tacking and @is_tacking() { @time_in_tack + tick.length } else { 0s }
  if @time_in_tack < time_to_tack { return :carried_on }
  @give_up_tack()
  :gave_up_tack
}

// Bears away on the side that she's on. Nothing is kept of the old course, nor of a held order.
fn Helm.give_up_tack(edit self) {
  wind = @view.wind else panic("a tack is timed only while there's wind")
  angle = recovery_angle * @view.tack.sign
  recovery = if @course?.wind_angle() is none {
    some(Course.after(wind.damped - angle, @view))
  } else {
    Course.to_end_angle(angle, @view)
  }

  self = Helm { view: @view, course: recovery, last_number: @last_number, has_missed_tack: true }
}

spec fn is_in_tack(view: View, ordered: Course?) -> Bool {
  ordered is some(current)
    and view.wind is some(wind)
    and -45 <= wind.quick <= 45
    and (off_wind(wind.quick, view.tack, current.wanted_turn(view)) < 0
      or is_tack_by_wind(ordered, view))
}

// Whether a step that ends with `view` is spent in a tack from beginning to end.
spec fn Helm.stays_in_tack(self, view: View) -> Bool {
  is_in_tack(@view, @course) and is_in_tack(view, @course.map(current => followed(current, view)))
}

// Whether the step that ends with `view` completes a minute in a tack.
spec fn Helm.misses_tack(self, view: View) -> Bool {
  @stays_in_tack(view) and @time_in_tack + 100ms >= 60s
}

// Whether the course is 60 degrees off the wind on the boat's own side, with no gybe in prospect.
spec fn Helm.is_bearing_away(self, by_wind: Bool) -> Bool {
  angle: Degrees = if @view.tack is :starboard { 60 } else { -60 }
  @course is some(current)
    and @view.wind is some(wind)
    and (@view.heading + wind.damped - angle - current.heading()) % 360 == 0
    and current.wind_angle() == (if by_wind { some(angle) } else { none })
    and (not by_wind or target_off_wind(current, @view) == 60)
    and @held is none
    and not @may_gybe()
}

// The count goes up in each step that's spent in a tack, and otherwise starts afresh.
spec fn counts_time_in_tack(before: Helm, after: Helm) -> Bool {
  goes_on = before.stays_in_tack(after.view) and not before.misses_tack(after.view)
  if after.course is not none {
    after.time_in_tack == if goes_on { before.time_in_tack + 100ms } else { 0s }
  }
}

// The step that misses a tack bears away in the same mode, and no other step raises the alarm.
spec fn gives_up_missed_tack(before: Helm, after: Helm) -> Bool {
  if not before.misses_tack(after.view) { return after.has_missed_tack == before.has_missed_tack }
  after.is_bearing_away(before.course?.wind_angle() is not none)
    and after.has_missed_tack
    and after.alarm() == :missed_tack
}
