// The table of boat speeds, known to sailors as a polar. Speeds are in knots, and angles are in
// degrees off the true wind.

const max_rows = 100

pub data Point { angle: F64, speed: F64 }

// The boat's speeds in one strength of wind.
pub type Row { wind: F64, points: List<Point> } where not points.is_empty()

// The rows are in order of rising wind.
pub type Polar { rows: List<Row> = [] }

// Returns none unless there are some points, and their angles rise.
pub fn Row.of(wind: F64, take points: List<Point>) -> Row? {
  if points.is_empty() { return none }
  for at in 1..points.size {
    if points[at].angle <= points[at - 1].angle { return none }
  }

  Row { wind, points }
}

// The sails stop drawing at half of the first angle, and the last speed holds to dead downwind.
fn Row.speed(self, angle: F64) -> F64 {
  var before = Point { angle: @points[0].angle / 2.0, speed: 0.0 }
  if angle < before.angle { return 0.0 }
  for point in @points {
    if angle < point.angle {
      return interpolate(angle, (before.angle, before.speed), (point.angle, point.speed))
    }

    before = point
  }

  before.speed
}

fn interpolate(x: F64, from: (F64, F64), to: (F64, F64)) -> F64 {
  from.1 + (to.1 - from.1) * ((x - from.0) / (to.0 - from.0))
}

pub fn Polar.new() -> Polar { Polar {} }

pub fn Polar.is_empty(self) -> Bool { @rows.is_empty() }

// Adds a row, or replaces the one for the same wind. Returns false if the table is full.
pub fn Polar.put(edit self, take row: Row) -> Bool {
  at = @rows.partition_point(other => other.wind < row.wind)
  if at < @rows.size and @rows[at].wind == row.wind {
    @rows[at] = row
  } else if @rows.size < max_rows {
    @rows.insert(at, row)
  } else {
    return false
  }

  true
}

// Returns the boat's steady speed. It's zero in a calm, and the last row holds for stronger winds.
pub fn Polar.speed(self, wind: F64, angle: F64) -> F64 {
  require wind >= 0.0

  above = @rows.partition_point(row => row.wind <= wind)
  lighter = if above == 0 { (0.0, 0.0) } else { @sample(above - 1, angle) }
  if above == @rows.size { lighter.1 } else { interpolate(wind, lighter, @sample(above, angle)) }
}

fn Polar.sample(self, row: Size, angle: F64) -> (F64, F64) {
  (@rows[row].wind, @rows[row].speed(angle.abs()))
}
