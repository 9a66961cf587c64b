// Angles are in degrees, and clockwise is positive. So a positive turn or rudder is to starboard,
// and a positive wind angle has the wind on the starboard side.
import vectors { Vec2, vec2 }

// The physics uses floats, and the helm uses these.
pub type Degrees = Decimal(2)
pub type Bearing = Degrees where 0 <= it < 360
pub type Angle = Degrees where -180 <= it < 180

// The side that the wind fills the sail from. The boom is on the other side.
pub table Tack | sign: Int {
  port         | -1
  starboard    | 1
}

// Returns the same direction as an angle from -180 to 180.
pub fn signed(angle: F64) -> F64 { (angle + 180.0).floor_mod(360.0) - 180.0 }

pub fn bearing(angle: Degrees) -> Bearing { Degrees.units(angle.units.floor_mod(360_00)) }

// Returns the shortest turn that ends in the same direction.
pub fn shortest(turn: Degrees) -> Angle { bearing(turn + 180) - 180 }

// Returns the turn that ends in the same direction, by the way round that's nearest to `near`.
pub fn nearest(turn: Degrees, near: Degrees) -> Degrees { near + shortest(turn - near) }

pub fn exact(angle: F64) -> Degrees {
  Degrees.from_float(angle, :half_even) else panic("the simulation's angles are finite")
}

// A vector's x points north, or ahead on the boat, and its y points east, or to starboard.
pub fn toward(angle: F64, length: F64 = 1.0) -> Vec2<F64> {
  vec2(angle.to_radians().cos(), angle.to_radians().sin()).scale(length)
}

pub fn direction(vector: Vec2<F64>) -> F64 { vector.y.atan2(vector.x).to_degrees() }

expect signed(350.0) == -10.0
expect signed(-190.0) == 170.0
expect direction(toward(-120.0, 7.0)).is_near(-120.0, 1e-9)
expect shortest(180) == -180 and shortest(-180.01) == 179.99
expect nearest(-120, 200) == 240 and nearest(-120, 50) == -120
expect bearing(exact(359.999)) == 0
