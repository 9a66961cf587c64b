// The autopilot. It sees only its instruments, and moves only the rudder.
import ./angles { Degrees }
import ./boat { rudder_speed }
import ./calibration { rudder_power }
import ./course { View, WindAngles }
import ./helm { Helm, StepOutcome }
import ./instruments { Readings }
import ./tiller { Motion, Tiller }
import ./true_wind { TrueWind }
import ./tuning { Tuning }
import ./wave_filter { WaveFilter }

// A turn carries on for about this many seconds after the pilot sets out to stop it.
const stopping_time = 2.5

pub type Pilot {
  pub helm: Helm,
  pub readonly wind: TrueWind,
  pub readonly waves: WaveFilter,
  readings: Readings,
  tiller: Tiller,
}

// After over 2 seconds of silence from the sensor, the alarm is raised and any course is by
// compass.
pub spec fn Pilot.heeds_stale_wind(self) -> Bool {
  if @wind.silence > 2s {
    @helm.alarm() == :no_wind and @helm.course?.wind_angle() is none
  }
}

// Returns a pilot in standby.
pub fn Pilot.new(readings: Readings, settings: Tuning) -> Pilot {
  claim if readings.masthead is none { result.helm.alarm() == :no_wind }

  var wind = TrueWind.new()
  wind.observe(readings, settings)
  Pilot {
    helm: Helm.new(view(readings, wind)),
    wind,
    waves: WaveFilter.new(),
    readings,
    tiller: Tiller.new(),
  }
}

fn view(readings: Readings, wind: TrueWind) -> View {
  View {
    heading: angles.bearing(angles.exact(readings.heading)),
    tack: readings.tack,
    wind: wind.estimate().map(known => WindAngles {
      quick: angles.shortest(angles.exact(known.quick.from - readings.heading)),
      damped: angles.shortest(angles.exact(known.damped.from - readings.heading)),
    }),
  }
}

// Takes in one step's readings. It goes on learning in standby.
pub fn Pilot.observe(edit self, readings: Readings, settings: Tuning) -> StepOutcome {
  claim (@helm.course is none) == (old @helm.course is none)
  claim if @helm.may_gybe() { (old @helm).may_gybe() }
  claim (@wind.estimate() is none) == (@helm.view.wind is none)
  claim @wind.silence == if readings.masthead is none { old @wind.silence + 100ms } else { 0s }
  claim @heeds_stale_wind()

  @readings = readings
  @wind.observe(readings, settings)
  @waves.observe(readings)
  @helm.observe(view(readings, @wind), settings.wind_resume)
}

// Returns the rudder angle for the next step, or none to leave the rudder free.
pub fn Pilot.drive(edit self, settings: Tuning) -> Degrees? {
  claim (result is none) == (@helm.course is none)
  claim identical(@helm, old @helm)
  claim if result is some(rudder) { Helm.safe_rudder returned rudder }

  turn = @helm.turn() else {
    @tiller = Tiller.new()
    return none
  }

  ignored = if settings.wave_filter { @waves.share_to_ignore(@readings.speed) } else { 0.0 }
  motion = Motion {
    error: F64(turn) + ignored * @waves.yaw,
    turn_rate: @readings.turn_rate - ignored * @waves.yaw_rate,
    speed: @readings.speed,
    tack: @readings.tack,
  }

  wanted = @tiller.steer(motion, settings)
  @helm.safe_rudder(angles.exact(@swing()), angles.exact(wanted))
}

// Returns how much further the boat would turn if the pilot began to center the rudder now.
fn Pilot.swing(self) -> F64 {
  rudder = @readings.rudder
  time_to_center = rudder.abs() / rudder_speed
  from_rudder = rudder_power * @readings.speed * rudder * time_to_center / 2.0
  (@readings.turn_rate - @waves.yaw_rate) * stopping_time + from_rudder
}
