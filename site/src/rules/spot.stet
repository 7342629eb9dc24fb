// Everything on a revolve turns about one center, so a place is a distance and a bearing. Turning
// it is then a sum of whole numbers, and nothing drifts however long a floor turns.
import json { Json }

// Angles are in millionths of a degree, and are positive clockwise as seen from above.
pub const degree = 1_000_000
pub const full_circle = 360 * degree

// Distances are in millimeters.
pub const meter = 1000
pub const stage_radius = 6500

pub type Radius = Int where 0 <= it <= stage_radius

// A bearing of 0 points at the audience, and one of 90 degrees to their left.
pub type Bearing = Int where 0 <= it < full_circle

pub data Spot { radius: Radius, bearing: Bearing }
pub Spot is Json

// A position in meters, or a velocity. x runs to the audience's right, and y runs toward them.
pub data Vector { x: F64 = 0.0, y: F64 = 0.0 }
pub Vector is vector

pub fn to_degrees(angle: Int) -> F64 { F64(angle) / F64(degree) }
pub fn to_radians(angle: Int) -> F64 { to_degrees(angle).to_radians() }
pub fn to_meters(distance: Int) -> F64 { F64(distance) / F64(meter) }

pub fn Spot.at(radius: Radius, degrees: Int) -> Spot {
  Spot { radius, bearing: degrees.floor_mod(360) * degree }
}

pub fn Spot.turned(self, angle: Int) -> Spot {
  Spot { radius: @radius, bearing: (@bearing + angle).floor_mod(full_circle) }
}

pub fn Spot.vector(self) -> Vector {
  angle = to_radians(@bearing)
  Vector { x: -angle.sin(), y: angle.cos() } * to_meters(@radius)
}

// The nearest spot that's on the stage.
pub fn Vector.spot(self) -> Spot {
  radius = (@length() * F64(meter)).round().to_int_clamped(0, stage_radius)
  angle = ((-@x).atan2(@y).to_degrees() * F64(degree)).round().to_int_clamped()
  Spot { radius, bearing: angle.floor_mod(full_circle) }
}

pub fn Vector.length(self) -> F64 { (@x * @x + @y * @y).sqrt() }

pub fn Vector.turned(self, angle: Int) -> Vector {
  (sine, cosine) = (to_radians(angle).sin(), to_radians(angle).cos())
  Vector { x: @x * cosine - @y * sine, y: @x * sine + @y * cosine }
}
