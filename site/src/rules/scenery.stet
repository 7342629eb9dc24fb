import json { Json }
import ./bodies { post_depth, post_width }
import ./revolve { Drive, Rims }
import ./spot { Spot, Vector, degree, to_meters }

// Sizes are in millimeters. A piece with no depth is round.
pub table Kind | label: Str | usual_width: Width | depth: Int? | height: Int {
  doorway      | "Doorway"  | 1000               | 200         | 2300
  wall         | "Wall"     | 2000               | 160         | 2400
  bench        | "Bench"    | 1400               | 500         | 480
  table        | "Table"    | 1000               | none        | 760
  tree         | "Tree"     | 1000               | none        | 3200
  lamp         | "Lamp"     | 400                | none        | 2900
}

pub const narrowest = 300
pub const widest = 6000
pub const longest_name = 40

pub type Width = Int where narrowest <= it <= widest
pub type Swivel = Int where -180 <= it <= 180
pub type Name = Text where not it.is_blank() and it.char_count() <= longest_name

// `spot` is where it is as the scene opens. With no swivel, it faces away from the center.
pub data Piece { name: Name, kind: Kind, spot: Spot, width: Width, swivel: Swivel = 0 }
  // Doorways all face outward, so that two on the same bearing can be walked straight through.
  where kind != :doorway or swivel == 0

pub Piece is Json

pub fn Piece.new(name: Name, kind: Kind, spot: Spot) -> Piece {
  Piece { name, kind, spot, width: kind.usual_width }
}

pub fn Piece.can_swivel(self) -> Bool { @kind is :wall | :bench }

// Whether some of it is off the floor that its middle is on, where a turn would drag it apart.
pub fn Piece.straddles_an_edge(self, rims: Rims) -> Bool {
  // A doorway is its two posts, and no part of either may be off the floor that it goes round with.
  claim if @kind == :doorway {
    result == any x: Int {
      any y: Int {
        is_in_a_post(self, x, y) and not is_on_floor_of(@spot, rims, x, y)
      }
    }
  }

  if @kind == :doorway { return @has_a_post_off_its_floor(rims) }
  (nearest, farthest) = @reach()

  // A piece that only touches an edge mustn't be put over it by a float's last digit.
  (inner, outer) = (nearest.round_to(9), farthest.round_to(9))
  Drive.all.any(drive => inner < to_meters(rims.radius(drive)) < outer)
}

// This compares squares of distances in halves of a millimeter, so a post that only touches an edge
// is told exactly from one that's over it.
fn Piece.has_a_post_off_its_floor(self, rims: Rims) -> Bool {
  (inside, outside) = (Int(@width), @width + 2 * post_width)
  (back, front) = (max(2 * @spot.radius - post_depth, 0), 2 * @spot.radius + post_depth)
  (nearest, farthest) = (inside * inside + back * back, outside * outside + front * front)
  (disk, ring) = (4 * rims.disk * rims.disk, 4 * rims.ring * rims.ring)

  // If any point is off the floor, one of these two is.
  prove is_in_a_post(self, inside, back) and is_in_a_post(self, outside, front)
  match rims.floor_at(@spot.radius) {
    :disk => farthest > disk
    :ring => nearest < disk or farthest > ring
    :stage => nearest < ring
  }
}

// How near to the center it comes, and how far from it, in meters.
fn Piece.reach(self) -> (F64, F64) {
  (radius, half_width) = (to_meters(@spot.radius), to_meters(@width) / 2.0)
  depth = @kind.depth else return (radius - half_width, radius + half_width)
  half_depth = to_meters(depth) / 2.0
  center = Vector { y: radius }.turned(@swivel * degree)
  (along, across) = (center.x.abs(), center.y.abs())
  nearest = max(along - half_width, 0.0).hypot(max(across - half_depth, 0.0))
  (nearest, (along + half_width).hypot(across + half_depth))
}

// A point is in halves of a millimeter from the center, with y running out through the doorway.
spec fn is_in_a_post(doorway: Piece, x: Int, y: Int) -> Bool {
  0 <= x.abs() - doorway.width <= 2 * 140 and (y - 2 * doorway.spot.radius).abs() <= 320
}

// A point that's on an edge is on both of its floors.
spec fn is_on_floor_of(spot: Spot, rims: Rims, x: Int, y: Int) -> Bool {
  (square, disk, ring) = (x * x + y * y, 4 * rims.disk * rims.disk, 4 * rims.ring * rims.ring)
  if spot.radius <= rims.disk { return square <= disk }
  if spot.radius <= rims.ring { disk <= square <= ring } else { ring <= square }
}
