// Works out the true wind from a sensor that moves with the boat, leans with her, and is swung
// through the air at the top of her mast.
import vectors { Vec2, vec2 }
import ./angles
import ./boat { knot }
import ./instruments { Readings }
import ./tick
import ./tuning { Tuning }
import ./weather { Wind }

const max_age = 2s         // The sensor is stale once its last reading is older than this.
const min_speed = 1.0      // In fewer knots than this, the wind has no direction to steer by.
const quick_lag = 0.7      // seconds
const learning_lag = 10.0  // seconds
const tallest_mast = 35.0  // metres

// Until there is about this much evidence, the boat is too still to learn from.
const least_evidence = 1e-3

// `quick` is for noticing danger, and `damped` is for steering by.
pub data Estimate { quick: Wind, damped: Wind }

// One reading, by the compass. `wind` still includes the masthead's swing, and `swing` is the wind
// that each metre of mast would add.
data Sample { wind: Vec2<F64>, swing: Vec2<F64> }

data Averages { quick: Vec2<F64>, damped: Vec2<F64>, count: F64 }

pub type TrueWind {
  pub readonly mast_height: F64 = 0.0,  // It's learned from how the wind moves with the waves.
  evidence: F64 = 0.0,                  // the sum of the squares of the swing's recent changes
  pub readonly silence: Duration = 0s,  // how long the sensor has sent nothing

  // These are none while the sensor is stale.
  previous: Sample? = none,
  averages: Averages? = none,
}
  claim if @silence > 2s { @averages is none }

pub fn TrueWind.new() -> TrueWind { TrueWind {} }

fn sample(readings: Readings) -> Sample? {
  masthead = try readings.masthead

  // A sensor that leans feels less of the wind from the side.
  level = vec2(masthead.x, masthead.y / readings.roll.to_radians().cos())
  swing = vec2(-readings.pitch_rate.to_radians(), readings.roll_rate.to_radians()).scale(1.0 / knot)
  bow = angles.toward(readings.heading)
  Sample { wind: (level - vec2(readings.speed, 0.0)).rotate(bow), swing: swing.rotate(bow) }
}

// Takes in one step's readings. The settings affect only the damped wind.
pub fn TrueWind.observe(edit self, readings: Readings, settings: Tuning) {
  claim @silence == if readings.masthead is none { old @silence + 100ms } else { 0s }

  // A short silence changes nothing that the pilot steers by, and one reading ends a long one.
  claim if readings.masthead is none and @silence <= 2s { identical(@averages, old @averages) }
  claim if readings.masthead is not none { @averages is not none }

  now = sample(readings) else return @miss_reading()

  // A reading stands for the steps that were missed before it too, or the lags would stretch.
  steps = if @averages is none { 1.0 } else { 1.0 + F64(@silence / tick.length) }
  @silence = 0s
  if replace(edit @previous, now) is some(earlier) { @learn(earlier, now, steps) }

  wind = now.wind - now.swing.scale(@mast_height)
  to_steer_by = if settings.wave_filter { wind } else { now.wind }
  was = @averages else Averages { quick: wind, damped: to_steer_by, count: 0.0 }

  // A plain mean of the first readings settles sooner than a lag that starts from just one.
  count = was.count + steps
  @averages = Averages {
    quick: was.quick.mix(wind, max(tick.share(quick_lag, steps), steps / count)),
    damped: was.damped.mix(
      to_steer_by,
      max(tick.share(settings.wind_damping, steps), steps / count),
    ),
    count,
  }
}

fn TrueWind.miss_reading(edit self) {
  @silence += tick.length
  if @silence > max_age {
    @previous = none
    @averages = none
  }
}

// The real wind doesn't change in step with the masthead's swing. So whatever change does is the
// waves' doing, and shows how far off `mast_height` is. This is a least-squares fit that slowly
// forgets, so the first waves teach it quickly.
fn TrueWind.learn(edit self, before: Sample, now: Sample, steps: F64) {
  swing = now.swing - before.swing
  unexplained = now.wind - before.wind - swing.scale(@mast_height)
  weight = swing.length_squared()
  @evidence += weight - @evidence * tick.share(learning_lag, steps)

  // A sudden gust heels the boat too, so no step may call for more than a whole mast's correction.
  error = unexplained.dot(swing).clamp(-tallest_mast * weight, tallest_mast * weight)
  @mast_height = (@mast_height + error / (@evidence + least_evidence)).clamp(0.0, tallest_mast)
}

// Returns none if the sensor is stale, or there's too little wind.
pub fn TrueWind.estimate(self) -> Estimate? {
  averages = try @averages
  if averages.quick.length() < min_speed { return none }
  Estimate { quick: as_wind(averages.quick), damped: as_wind(averages.damped) }
}

fn as_wind(vector: Vec2<F64>) -> Wind {
  Wind { from: angles.direction(vector).floor_mod(360.0), speed: vector.length() }
}
