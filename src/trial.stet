// One outing of the boat, from the time that a client starts it.
import ./boat { Boat }
import ./polar { Polar }
import ./tick
import ./weather { Weather }

pub type Trial { pub readonly time: Duration = 0s, pub readonly boat: Boat }

pub fn Trial.new(heading: F64, speeds: Polar, sky: Weather) -> Trial {
  Trial { boat: Boat.new(heading, speeds, sky.wind(0s)) }
}

pub fn Trial.step(edit self, speeds: Polar, sky: Weather) {
  @time += tick.length
  @boat.step(none, speeds, sky.wind(@time), sky.waves, @time)
}
