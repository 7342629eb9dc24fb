// The room that actors and scenery take up, as seen from above, and when two of them are touching.
import ./scenery { Piece }
import ./spot { Vector, degree, to_meters }

// In millimeters.
pub const post_width = 140
pub const post_depth = 320

// In meters. An overlap has to be over 5 mm, and one of just that much mustn't be put over it by a
// float's last digit.
const actor_radius = 0.25
const allowance = 0.005 + 1e-9

// A piece as it lies on its floor. It's all that's within `padding` of two boxes, which are `spread`
// to each side of its middle. So a round piece's boxes are points, and only a doorway's are apart.
pub type Body {
  middle: Vector,
  facing: Vector,
  spread: F64 = 0.0,
  half_width: F64 = 0.0,
  half_depth: F64 = 0.0,
  padding: F64 = 0.0,
}

pub fn Body.new(piece: Piece) -> Body {
  point = Body {
    middle: piece.spot.vector(),
    facing: notch_at(piece.spot.bearing + piece.swivel * degree),
  }

  half_width = to_meters(piece.width) / 2.0
  if piece.kind == :doorway {
    return Body {
      ..point,
      spread: half_width + to_meters(post_width) / 2.0,
      half_width: to_meters(post_width) / 2.0,
      half_depth: to_meters(post_depth) / 2.0,
    }
  }

  depth = piece.kind.depth else return Body { ..point, padding: half_width }
  Body { ..point, half_width, half_depth: to_meters(depth) / 2.0 }
}

// Which way a floor's notch points, once the floor has turned by this angle.
pub fn notch_at(angle: Int) -> Vector { Vector { y: 1.0 }.turned(angle) }

// `place` is where the audience sees an actor, and `notch` is that of the piece's floor. This is
// asked millions of times for one edit, so it has no sines and makes no vectors.
pub fn Body.touches(self, place: Vector, notch: Vector) -> Bool {
  x = place.x * notch.y - place.y * notch.x - @middle.x
  y = place.x * notch.x + place.y * notch.y - @middle.y
  reach = @padding + actor_radius - allowance
  across = (x * @facing.x + y * @facing.y).abs() - @half_depth
  if across >= reach { return false }
  along = ((x * @facing.y - y * @facing.x).abs() - @spread).abs() - @half_width
  along < reach and is_within(max(along, 0.0), max(across, 0.0), reach)
}

pub fn actors_touch(one: Vector, other: Vector) -> Bool {
  is_within(one.x - other.x, one.y - other.y, 2.0 * actor_radius - allowance)
}

fn is_within(x: F64, y: F64, distance: F64) -> Bool { x * x + y * y < distance * distance }
