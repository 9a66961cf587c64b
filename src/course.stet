// Where the pilot has been told to steer, and how far it has to turn to get there.
import ./angles { Angle, Bearing, Degrees, Tack }
import ./stern { SailAngle }

// A turn keeps its way round until no more than this is left. From there the shortest way is the
// same way, even if a wave knocks the boat back.
const long_turn: Degrees = 120

// By the wind, it does so for longer, since waves can swing the damped wind right round.
const long_turn_by_wind: Degrees = 30

// A damped wind that's further than this from the quick one doesn't show where she's pointing.
const max_trusted_gap: Degrees = 30

// A turn is over once no more than this is left.
const last_of_turn: Degrees = 1

// A boat that's on her way through the wind is in the tack once she's this close to it.
const close_hauled: Degrees = 45

// The true wind's angles off the bow, from the two estimates in true_wind.
pub data WindAngles { quick: Angle, damped: Angle }

// What the pilot believes at this moment.
pub data View { heading: Bearing, tack: Tack, wind: WindAngles? }

pub fn View.sail_angle(self) -> SailAngle? { stern.sail_angle((try @wind).quick, @tack) }

// Returns the sail angle that an order for a wind angle is reckoned from.
pub fn View.trusted_angle(self) -> Degrees? {
  wind = try @wind
  gap = angles.shortest(wind.damped - wind.quick)
  stern.sail_angle(wind.quick, @tack) + if gap.abs() <= max_trusted_gap { gap } else { 0 }
}

// How far she had yet to turn a step ago, which tells which way round and how many times. The limit
// only shows that sums of angles fit. It would take trillions of orders to reach it.
pub type ToGo = Degrees where -1_000_000_000_000_000 <= it <= 1_000_000_000_000_000

// `heading_to_go` is kept only in a long turn. Without it, she goes the shortest way.
pub data CompassCourse { heading: Bearing, heading_to_go: ToGo? }

// `heading` moves to keep the damped wind at `angle`. `angle_to_go` is kept in a long turn, and in
// any tack or gybe. It's measured by the quick wind, which no setting affects.
pub data WindCourse { angle: Angle, heading: Bearing, angle_to_go: ToGo? }

pub type Course = compass(CompassCourse) | wind(WindCourse)

fn if_long(turn: Degrees) -> ToGo? {
  if turn.abs() > long_turn { turn } else { none }
}

// A turn that's all done has no way round to keep.
fn if_any(turn: Degrees) -> ToGo? {
  if turn != 0 { turn } else { none }
}

// Returns the compass course that lies at the end of a turn.
pub fn Course.after(turn: Degrees, view: View) -> Course {
  claim result.wanted_turn(view) == turn

  :compass(CompassCourse {
    heading: angles.bearing(view.heading + turn),
    heading_to_go: if_long(turn),
  })
}

// Returns the same course as a wind angle, or none if there's no wind to steer by. The turn stands
// in for `angle_to_go` until the next step has measured that.
pub fn Course.by_wind(turn: Degrees, view: View) -> Course? {
  wind = try view.wind
  :wind(WindCourse {
    angle: angles.shortest(wind.damped - turn),
    heading: angles.bearing(view.heading + turn),
    angle_to_go: if_long(turn),
  })
}

// Returns whether an end angle can be reached without a tack or a gybe.
pub fn is_on_side(end: Degrees, tack: Tack) -> Bool { 0 <= end * tack.sign < 180 }

// Returns the course that has this `end_angle`, or none if there's no wind.
pub fn Course.to_end_angle(end: Degrees, view: View) -> Course? {
  wind = try view.wind
  turn = stern.sail_angle(wind.quick, view.tack) - end
  :wind(WindCourse {
    angle: angles.shortest(end),
    heading: angles.bearing(view.heading + wind.damped - end),
    angle_to_go: if is_on_side(end, view.tack) { if_long(turn) } else { if_any(turn) },
  })
}

// Returns the course that reaches a wind angle by the shorter way from the sail angle `from`, or
// none if there's no wind.
pub fn Course.at_angle(angle: Angle, from: Degrees, view: View) -> Course? {
  Course.to_end_angle(from - angles.shortest(from - angle), view)
}

pub fn Course.heading(self) -> Bearing {
  match self {
    :compass(steered) => steered.heading
    :wind(steered) => steered.heading
  }
}

// Returns none by compass.
pub fn Course.wind_angle(self) -> Angle? {
  if self is :wind(steered) { steered.angle } else { none }
}

// Returns the sail angle at which her turn ends, or none by compass. It's the wind angle with its
// way round, so from starboard, -45 is a tack and 315 is a gybe, wherever the damped wind is.
pub fn Course.end_angle(self, view: View) -> Degrees? {
  :wind(steered) = self else return none
  now = try view.sail_angle()
  now - steered.turn_from(now)
}

// Returns how far she has to turn from that sail angle to be on the wind angle.
fn WindCourse.turn_from(self, now: SailAngle) -> Degrees {
  angles.nearest(now - @angle, @angle_to_go else 0)
}

// These two are about the wind angle, so by compass they're false.
pub fn Course.is_angle_past_bow(self, view: View) -> Bool {
  @end_angle(view) is some(end) and end * view.tack.sign < 0
}

pub fn Course.is_angle_past_stern(self, view: View) -> Bool {
  @end_angle(view) is some(end) and end.abs() >= 180
}

// Returns whether the wind angle lies past a gybe that goes the same way round as `turn`. That's so
// even if she has already turned beyond that angle, and the boom has yet to swing.
pub fn Course.is_angle_past_stern_same_way(self, turn: Degrees, view: View) -> Bool {
  end = @end_angle(view) else return false
  if turn < 0 { end >= 180 } else { end <= -180 }
}

// The heading is judged by the quick wind, in either mode.
pub fn Course.is_angle_or_heading_past_stern(self, view: View) -> Bool {
  angle = view.sail_angle() else return false
  @is_angle_past_stern(view) or stern.is_gybe(angle, @wanted_turn(view))
}

// Returns how far she has to turn to be on the heading, by the way round that she's going.
pub fn Course.wanted_turn(self, view: View) -> Degrees {
  match self {
    :compass(steered) =>
      angles.nearest(steered.heading - view.heading, steered.heading_to_go else 0)
    :wind(steered) => angles.nearest(steered.heading - view.heading, steered.angle_to_go else 0)
  }
}

// With no wind to judge by, the pilot just keeps to its heading.
pub fn Course.safe_turn(self, view: View, may_gybe: Bool) -> Degrees {
  var turn = @wanted_turn(view)
  angle = view.sail_angle() else return turn

  // A confirmed gybe doesn't wait for a damped wind that would leave her short of it.
  if may_gybe and @end_angle(view) is some(end) {
    if end >= 180 { turn = min(turn, angle - 180) }
    if end <= -180 { turn = max(turn, angle + 180) }
  }

  stern.safe_turn(angle, turn, may_gybe)
}

pub fn Course.is_turning_by_compass(self, view: View) -> Bool {
  self is :compass(_) and @wanted_turn(view).abs() > last_of_turn
}

// Returns whether the boat is close to the wind, and her bow has yet to pass through it. This goes
// by the quick wind and the end angle, so that no setting can hide a stalled tack.
pub fn Course.is_tacking(self, view: View) -> Bool {
  angle = view.sail_angle() else return false
  is_heading_across = (angle - @wanted_turn(view)) * view.tack.sign < 0
  angle.abs() <= close_hauled and (is_heading_across or @is_angle_past_bow(view))
}

// Keeps the course up to date as the boat turns and the wind shifts.
pub fn Course.follow(edit self, view: View) {
  // Noting how far she has come doesn't change how far is left.
  claim if @end_angle(view) is none { @wanted_turn(view) == (old self).wanted_turn(view) }
  claim @end_angle(view) == (old self).end_angle(view)

  // A tack or a gybe keeps its way round for the next step, and the damped wind has no say in it.
  claim if old self is :wind(was)
      and was.angle_to_go is not none
      and view.sail_angle() is some(now) {
    self is :wind(steered)
      and @end_angle(view) is some(end)
      and (is_on_side(end, view.tack) or (steered.angle_to_go else 0) == now - end)
  }

  match edit self {
    :compass(steered) => steered.follow(view)
    :wind(steered) => steered.follow(view)
  }
}

fn CompassCourse.follow(edit self, view: View) {
  to_go = @heading_to_go else return
  @heading_to_go = if_long(angles.nearest(@heading - view.heading, to_go))
}

fn WindCourse.follow(edit self, view: View) {
  wind = view.wind else return
  @heading = angles.bearing(view.heading + wind.damped - @angle)

  if @angle_to_go is none { return }
  now = stern.sail_angle(wind.quick, view.tack)
  turn = @turn_from(now)
  is_near = is_on_side(now - turn, view.tack) and turn.abs() <= long_turn_by_wind
  @angle_to_go = if is_near { none } else { if_any(turn) }
}
