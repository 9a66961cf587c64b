// The simulated yacht, a keelboat of about 12 metres. Speeds are in knots and angles in degrees.
import vectors { Vec2, vec2 }
import ./angles { Tack }
import ./instruments { Readings }
import ./polar { Polar }
import ./sea { Rocking, Wave }
import ./tick
import ./weather { Wind }

pub const knot = 1852.0 / 3600.0  // metres a second

// The pilot doesn't know `turn_lag` or `rudder_power`, and has its own in calibration.stet.
const speed_lag = 8.0          // seconds
const turn_lag = 1.5           // seconds
const rudder_power = 0.08      // degrees a second of turn, for each degree of rudder and knot
const rudder_drag = 5e-5       // the share of speed lost each second, for each square degree
pub const rudder_speed = 10.0  // degrees a second
const weather_helm = 0.2       // the degrees of rudder that balance a degree of heel
const rocking_lag = 0.2        // seconds
const mast_height = 18.0       // metres
const max_heel = 35.0
const gybe_angle = 175.0  // The boom swings once the wind is this far round its own side.

// The sails fill, which completes a tack, once she's more than this far off the wind.
const filled_angle = 20.0

pub type Boat {
  course: F64,  // the heading, without the twist that the waves give it
  pub readonly speed: F64,
  pub readonly tack: Tack,
  pub readonly filled_on: Tack,  // the side that the sails last filled on, or that she started on
  pub readonly rudder: F64 = 0.0,
  turn_rate: F64 = 0.0,
  heel: F64 = 0.0,  // positive when the mast leans to starboard
  heel_rate: F64 = 0.0,
  position: Vec2<F64> = Vec2.zero(),  // metres from the start
  rocking: Rocking = Rocking {},
  rocking_rate: Rocking = Rocking {},
}

// Returns a boat that is already up to speed on that heading.
pub fn Boat.new(heading: F64, speeds: Polar, wind: Wind) -> Boat {
  angle = angles.signed(wind.from - heading)
  tack = tack_for(angle)
  var boat = Boat { course: heading, speed: speeds.speed(wind.speed, angle), tack, filled_on: tack }
  boat.heel = boat.steady_heel(wind)
  boat
}

fn tack_for(wind_angle: F64) -> Tack {
  if wind_angle < 0.0 { :port } else { :starboard }
}

pub fn Boat.heading(self) -> F64 { (@course + @rocking.yaw).floor_mod(360.0) }

pub fn Boat.wind_angle(self, wind: Wind) -> F64 { angles.signed(wind.from - @heading()) }

// Points to where the wind on deck comes from.
fn Boat.apparent_wind(self, wind: Wind) -> Vec2<F64> {
  angles.toward(@wind_angle(wind), wind.speed) + vec2(@speed, 0.0)
}

pub fn Boat.readings(self, wind: Wind, has_wind_sensor: Bool) -> Readings {
  roll = @heel + @rocking.roll
  roll_rate = @heel_rate + @rocking_rate.roll
  swing = vec2(-@rocking_rate.pitch.to_radians(), roll_rate.to_radians()).scale(mast_height / knot)
  aloft = @apparent_wind(wind) + swing
  Readings {
    heading: @heading(),
    turn_rate: @turn_rate + @rocking_rate.yaw,
    speed: @speed,
    roll,
    roll_rate,
    pitch: @rocking.pitch,
    pitch_rate: @rocking_rate.pitch,
    rudder: @rudder,
    tack: @tack,
    masthead: if has_wind_sensor { vec2(aloft.x, aloft.y * roll.to_radians().cos()) } else { none },
  }
}

// The sails press hardest when close-hauled, and not at all head to wind or on a dead run.
fn Boat.steady_heel(self, wind: Wind) -> F64 {
  apparent = @apparent_wind(wind)
  angle = angles.direction(apparent)
  filled = (angle / 20.0).clamp(-1.0, 1.0)
  pressure = apparent.length_squared() * (angle / 2.0).to_radians().cos().powi(2)
  -max_heel * (filled * pressure / 500.0).tanh()
}

// Moves on by one step, to `time`. `drive` is the rudder angle that the pilot wants, or none if the
// rudder is free.
pub fn Boat.step(edit self, drive: F64?, speeds: Polar, wind: Wind, waves: [Wave], time: Duration) {
  @move_rudder(drive)
  @turn(wind)
  @position += angles.toward(@course, @speed * knot * tick.seconds)
  @rock(sea.rocking(waves, time, @position, @course))

  angle = @wind_angle(wind)
  tick.follow(edit @speed, speeds.speed(wind.speed, angle), speed_lag)
  @speed -= @speed * rudder_drag * @rudder.powi(2) * tick.seconds

  // The heel settles like a well-damped spring.
  @heel_rate += (@steady_heel(wind) - @heel - 2.0 * @heel_rate) * tick.seconds
  @heel += @heel_rate * tick.seconds

  if wind.speed > 0.0 and angle.abs() < gybe_angle { @tack = tack_for(angle) }
  if angle * F64(@tack.sign) > filled_angle { @filled_on = @tack }
}

fn Boat.move_rudder(edit self, drive: F64?) {
  wanted = drive else return tick.follow(edit @rudder, 0.0, 0.5)  // A free rudder trails.
  reach = rudder_speed * tick.seconds
  @rudder += (wanted - @rudder).clamp(-reach, reach)
}

fn Boat.turn(edit self, wind: Wind) {
  steered = rudder_power * @speed * (@rudder - weather_helm * @heel)

  // The wind blows the bow off a boat that has stopped, so she can't stay in irons.
  ahead = max(@wind_angle(wind).to_radians().cos(), 0.0)
  blown = -F64(@tack.sign) * 3.0 * ahead * (wind.speed / 10.0).tanh() * (-@speed).exp()

  tick.follow(edit @turn_rate, steered + blown, turn_lag)
  @course = (@course + @turn_rate * tick.seconds).floor_mod(360.0)
}

fn Boat.rock(edit self, forced: Rocking) {
  before = @rocking
  tick.follow(edit @rocking.roll, forced.roll, rocking_lag)
  tick.follow(edit @rocking.pitch, forced.pitch, rocking_lag)
  tick.follow(edit @rocking.yaw, forced.yaw, rocking_lag)
  @rocking_rate = Rocking {
    roll: (@rocking.roll - before.roll) / tick.seconds,
    pitch: (@rocking.pitch - before.pitch) / tick.seconds,
    yaw: (@rocking.yaw - before.yaw) / tick.seconds,
  }
}
