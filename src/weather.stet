// The weather that a client has supplied. It depends only on the time and the place, and never on
// what happened earlier, so every trial meets the same weather.
import math { pi }
import ./sea { Wave }

const max_changes = 1000
const max_waves = 32
const max_dropouts = 1000

// `from` is a compass bearing in degrees, and `speed` is in knots.
pub data Wind { from: F64, speed: F64 }

pub data Period { start: Duration, length: Duration } where length > 0s

// A gust builds and dies away over its period. A shift builds over its period, and stays.
pub type Shape = gust | shift

// `veer` is how many degrees clockwise the wind's bearing moves.
pub data Change { shape: Shape, period: Period, extra_speed: F64, veer: F64 }

pub type Weather {
  base: Wind,
  changes: List<Change> = [],
  pub readonly waves: List<Wave> = [],
  dropouts: List<Period> = [],
}

// Returns a flat calm.
pub fn Weather.new() -> Weather { Weather { base: Wind { from: 0.0, speed: 0.0 } } }

pub fn Weather.set_wind(edit self, wind: Wind) { @base = wind }

// Returns false if the table is full.
pub fn Weather.add_change(edit self, change: Change) -> Bool {
  if @changes.size >= max_changes { return false }
  @changes.push(change)
  true
}

// Returns false if the table is full.
pub fn Weather.add_wave(edit self, wave: Wave) -> Bool {
  if @waves.size >= max_waves { return false }
  @waves.push(wave)
  true
}

pub spec fn Weather.is_silent(self, time: Duration) -> Bool {
  any period in @dropouts { period.start <= time and time < period.start + period.length }
}

// Adds a period in which the wind sensor sends nothing. Returns false if the table is full.
pub fn Weather.add_dropout(edit self, period: Period) -> Bool {
  claim result == (old @dropouts.size < 1000)
  claim @dropouts == if result { old @dropouts + [period] } else { old @dropouts }

  if @dropouts.size >= max_dropouts { return false }
  @dropouts.push(period)
  true
}

pub fn Weather.has_dropout(self, time: Duration) -> Bool {
  @dropouts.any(period => period.start <= time < period.start + period.length)
}

// Returns how much of the change is in effect, from 0 to 1.
fn Change.strength(self, time: Duration) -> F64 {
  elapsed = time - @period.start
  if elapsed <= 0s { return 0.0 }
  if elapsed >= @period.length {
    return if @shape is :shift { 1.0 } else { 0.0 }
  }

  progress = elapsed.float_seconds() / @period.length.float_seconds()
  arc = match @shape {
    :gust => pi
    :shift => pi / 2.0
  }

  (arc * progress).sin().powi(2)
}

pub fn Weather.wind(self, time: Duration) -> Wind {
  var from = @base.from, speed = @base.speed
  for change in @changes {
    strength = change.strength(time)
    from += strength * change.veer
    speed += strength * change.extra_speed
  }

  // A lull can take away all of the wind, but no more.
  Wind { from: from.floor_mod(360.0), speed: max(speed, 0.0) }
}
