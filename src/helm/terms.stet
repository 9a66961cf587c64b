// The terms that several of the helm's claims share. They say in other words what the code works
// out, so that one slip can't change both.
part of helm

spec fn is_by_the_lee(wind: Angle, tack: Tack) -> Bool {
  if tack is :starboard { wind < -90 } else { wind > 90 }
}

// How far off the wind a turn would leave the boat. It's over 180 if the wind has passed the stern,
// and negative if it has passed the bow.
spec fn off_wind(wind: Angle, tack: Tack, turn: Degrees) -> Degrees {
  now = if tack is :starboard { wind - turn } else { turn - wind }
  if is_by_the_lee(wind, tack) { now + 360 } else { now }
}

// How far she has to turn for the quick wind to be at the course's angle, or none by compass.
spec fn turn_to_target(current: Course, view: View) -> Degrees? {
  :wind(steered) = current else return none
  near = steered.angle_to_go else 0
  near + angles.shortest((try view.wind).quick - steered.angle - near)
}

// How far off the wind that leaves her. It's negative past the bow, and over 180 past the stern.
spec fn target_off_wind(ordered: Course?, view: View) -> Degrees? {
  off_wind((try view.wind).quick, view.tack, try turn_to_target(try ordered, view))
}

spec fn is_tack_by_wind(ordered: Course?, view: View) -> Bool {
  target_off_wind(ordered, view) is some(end) and end < 0
}

spec fn is_gybe_by_wind(ordered: Course?, view: View) -> Bool {
  target_off_wind(ordered, view) is some(end) and end.abs() >= 180
}

// How far off the quick wind the target is, or by compass the heading.
spec fn Helm.course_off_wind(self) -> Degrees? {
  target_off_wind(@course, @view)
    else off_wind((try @view.wind).quick, @view.tack, (try @course).wanted_turn(@view))
}

// Where the quick wind is or last was, or none if the pilot has never had any idea.
spec fn Helm.last_wind_from(self) -> Bearing? {
  wind = @view.wind else return @lost_wind_from
  angles.bearing(@view.heading + wind.quick)
}

// Only claims use this. It isn't a spec function, since `follow` has a guard.
fn followed(before: Course, view: View) -> Course {
  var current = before
  current.follow(view)
  current
}

spec fn has_swung(before: Helm, after: Helm) -> Bool { after.view.tack != before.view.tack }
