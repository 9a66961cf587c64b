// One outing of the boat and her pilot, from the time that a client starts it.
import ./boat { Boat }
import ./pilot { Pilot }
import ./polar { Polar }
import ./tick
import ./totals { Steering, Totals }
import ./tuning { Tuning }
import ./weather { Weather }
import ./helm

pub type Trial {
  pub readonly time: Duration = 0s,
  pub readonly boat: Boat,
  pub pilot: Pilot,
  pub readonly totals: Totals = Totals {},
}

pub fn Trial.new(heading: F64, speeds: Polar, sky: Weather, settings: Tuning) -> Trial {
  claim if sky.is_silent(0s) { result.pilot.helm.alarm() == :no_wind }

  wind = sky.wind(0s)
  yacht = Boat.new(heading, speeds, wind)
  Trial { boat: yacht, pilot: Pilot.new(yacht.readings(wind, not sky.has_dropout(0s)), settings) }
}

pub fn Trial.step(edit self, speeds: Polar, sky: Weather, settings: Tuning) {
  claim (@pilot.helm.course is none) == (old @pilot.helm.course is none)
  claim if @pilot.helm.may_gybe() { (old @pilot.helm).may_gybe() }
  claim before Boat.step(drive: given) { (given is none) == (old @pilot.helm.course is none) }

  // The boat gets the rudder that the pilot chose, after its check for a gybe.
  claim before Boat.step(drive: given) {
    last Pilot.drive returned chosen and identical(given, chosen.map(angle => F64(angle)))
  }

  // The pilot's count of the silence is the real one, and the pilot acts on it.
  claim @time == old @time + 100ms
  claim @pilot.wind.silence
    == if sky.is_silent(@time) { old @pilot.wind.silence + 100ms } else { 0s }
  claim @pilot.heeds_stale_wind()

  // With `WIND_RESUME` on, a pilot that steers by the wind is on the compass only while it has
  // none. With it off, one that's on the compass stays there.
  claim if settings.wind_resume and (old @pilot.helm).kept_angle() is not none {
    @pilot.helm.kept_angle() is not none
      and (@pilot.helm.alarm() == :no_wind or @pilot.helm.course?.wind_angle() is not none)
  }

  claim if not settings.wind_resume and (old @pilot.helm).course?.wind_angle() is none {
    @pilot.helm.course?.wind_angle() is none
  }

  // Each tack that the helm gives up is counted once.
  claim last helm.Helm.observe returned done
    and @totals.missed_tacks == old @totals.missed_tacks + if done is :gave_up_tack { 1 } else { 0 }

  drive = @pilot.drive(settings)
  may_gybe = @pilot.helm.may_gybe()
  before = @boat

  @time += tick.length
  wind = sky.wind(@time)
  @boat.step(drive.map(angle => F64(angle)), speeds, wind, sky.waves, @time)
  outcome = @pilot.observe(@boat.readings(wind, not sky.has_dropout(@time)), settings)
  steering = @pilot.helm.course.map(ordered => Steering { course: ordered, may_gybe, outcome })
  @totals.add(before, @boat, wind, steering)
}

pub fn Trial.reset_totals(edit self) { @totals = Totals {} }
