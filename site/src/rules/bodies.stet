// The room that actors and scenery take up, as seen from above, and when two of them are touching.
import ./scenery { Piece, post_width }
import ./spot { Vector, degree, to_meters }

// In meters. An overlap has to be over 5 mm, and one of just that much mustn't be put over it by a
// float's last digit.
const actor_radius = 0.25
const allowance = 0.005 + 1e-9

// A part of a floor, with its sides square to the notch.
pub data Bounds { low: Vector, high: Vector }

pub inline fn Bounds.holds(self, mark: Vector) -> Bool {
  @low.x <= mark.x <= @high.x and @low.y <= mark.y <= @high.y
}

pub fn Bounds.is_clear_of(self, other: Bounds) -> Bool {
  @high.x < other.low.x or other.high.x < @low.x or @high.y < other.low.y or other.high.y < @low.y
}

// A piece as it lies on its floor. It's all that's within `padding` of two boxes, which are
// `spread` to each side of its middle. So a round piece's boxes are points, and only a doorway's
// are apart. Nobody touches it from outside `bounds`.
pub type Body {
  pub readonly bounds: Bounds,
  middle: Vector,
  facing: Vector,
  spread: F64,
  half_width: F64,
  half_depth: F64,
  padding: F64,
}

pub fn Body.new(piece: Piece) -> Body {
  (half, half_post) = (to_meters(piece.width) / 2.0, to_meters(post_width) / 2.0)
  (spread, half_width, half_depth, padding) = match piece.kind.shape {
    :round => (0.0, 0.0, 0.0, half)
    :slab(_) => (0.0, half, to_meters(piece.depth()) / 2.0, 0.0)
    :posts => (half + half_post, half_post, to_meters(piece.depth()) / 2.0, 0.0)
  }

  middle = piece.spot.vector()
  facing = notch_at(piece.spot.bearing + piece.swivel * degree)
  (wide, deep) = (spread + half_width, half_depth)
  extent = Vector {
    x: facing.y.abs() * wide + facing.x.abs() * deep + padding + actor_radius,
    y: facing.x.abs() * wide + facing.y.abs() * deep + padding + actor_radius,
  }

  bounds = Bounds { low: middle - extent, high: middle + extent }
  Body { bounds, middle, facing, spread, half_width, half_depth, padding }
}

// Which way a floor's notch points, once the floor has turned by this angle.
pub fn notch_at(angle: Int) -> Vector { Vector { y: 1.0 }.turned(angle) }

// Where a place is, to someone who has turned with this notch. It needs no sines.
pub inline fn against(place: Vector, notch: Vector) -> Vector {
  Vector { x: place.x * notch.y - place.y * notch.x, y: place.x * notch.x + place.y * notch.y }
}

// `mark` is where an actor is on the piece's floor. One edit can ask this millions of times.
pub inline fn Body.touches(self, mark: Vector) -> Bool {
  if not @bounds.holds(mark) { return false }
  offset = against(mark - @middle, @facing)
  along = (offset.x.abs() - @spread).abs() - @half_width
  across = offset.y.abs() - @half_depth
  reach = @padding + actor_radius - allowance
  along < reach and across < reach and is_within(max(along, 0.0), max(across, 0.0), reach)
}

pub fn actors_touch(one: Vector, other: Vector) -> Bool {
  is_within(one.x - other.x, one.y - other.y, 2.0 * actor_radius - allowance)
}

fn is_within(x: F64, y: F64, distance: F64) -> Bool { x * x + y * y < distance * distance }
