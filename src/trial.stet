// One outing of the boat, from the time that a client starts it.
import ./boat { Boat }
import ./polar { Polar }
import ./tick
import ./true_wind { TrueWind }
import ./weather { Weather }

const wind_damping = 8.0

pub type Trial {
  pub readonly time: Duration = 0s,
  pub readonly boat: Boat,
  pub readonly wind: TrueWind,
}

pub fn Trial.new(heading: F64, speeds: Polar, sky: Weather) -> Trial {
  yacht = Boat.new(heading, speeds, sky.wind(0s))
  var wind = TrueWind.new()
  wind.observe(yacht.readings(sky.wind(0s), not sky.has_dropout(0s)), wind_damping)
  Trial { boat: yacht, wind }
}

pub fn Trial.step(edit self, speeds: Polar, sky: Weather) {
  @time += tick.length
  wind = sky.wind(@time)
  @boat.step(none, speeds, wind, sky.waves, @time)
  @wind.observe(@boat.readings(wind, not sky.has_dropout(@time)), wind_damping)
}
