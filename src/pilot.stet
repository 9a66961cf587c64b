// The autopilot. It sees only its instruments, and moves only the rudder.
import ./angles { Degrees }
import ./course { View, WindAngles }
import ./helm { Helm }
import ./instruments { Readings }
import ./tiller { Motion, Tiller }
import ./true_wind { TrueWind }
import ./tuning { Tuning }

// A turn carries on for about this many seconds after the pilot sets out to stop it.
const stopping_time = 2.5

pub type Pilot { pub helm: Helm, pub readonly wind: TrueWind, readings: Readings, tiller: Tiller }

// Returns a pilot in standby.
pub fn Pilot.new(readings: Readings, settings: Tuning) -> Pilot {
  var wind = TrueWind.new()
  wind.observe(readings, settings.wind_damping)
  Pilot { helm: Helm.new(view(readings, wind)), wind, readings, tiller: Tiller.new() }
}

fn view(readings: Readings, wind: TrueWind) -> View {
  View {
    heading: angles.bearing(angles.exact(readings.heading)),
    tack: readings.tack,
    wind: wind.estimate().map(known => WindAngles {
      quick: angles.shortest(angles.exact(known.quick.from - readings.heading)),
      steady: angles.shortest(angles.exact(known.steady.from - readings.heading)),
    }),
  }
}

// Takes in one step's readings. It goes on learning in standby.
pub fn Pilot.observe(edit self, readings: Readings, settings: Tuning) {
  @readings = readings
  @wind.observe(readings, settings.wind_damping)
  @helm.observe(view(readings, @wind))
}

// Returns the rudder angle for the next step, or none to leave the rudder free.
pub fn Pilot.drive(edit self, settings: Tuning) -> Degrees? {
  turn = @helm.turn() else {
    @tiller = Tiller.new()
    return none
  }

  motion = Motion {
    error: F64(turn),
    turn_rate: @readings.turn_rate,
    speed: @readings.speed,
    tack: @readings.tack,
  }

  wanted = @tiller.steer(motion, settings)
  @helm.safe_rudder(angles.exact(motion.turn_rate * stopping_time), angles.exact(wanted))
}
