// The kinds of scenery, and the room that a piece takes up on its floor.
import json { Json }
import ./revolve { Drive, Rims }
import ./spot { Spot, Vector, degree, full_circle, to_meters }

part scenery/doorway

// How a piece stands on the floor. Sizes are in millimeters.
pub type Shape = round | slab(depth: Int) | posts

pub table Kind | label: Str | usual_width: Width | shape: Shape | height: Int {
  doorway      | "Doorway"  | 1000               | :posts       | 2300
  wall         | "Wall"     | 2000               | :slab(160)   | 2400
  bench        | "Bench"    | 1400               | :slab(500)   | 480
  table        | "Table"    | 1000               | :round       | 760
  tree         | "Tree"     | 1000               | :round       | 3200
  lamp         | "Lamp"     | 400                | :round       | 2900
}

pub const narrowest = 300
pub const widest = 6000
pub const longest_name = 40

pub type Width = Int where narrowest <= it <= widest
pub type Swivel = Int where -180 <= it <= 180
pub type Name = Text where not it.is_blank() and it.char_count() <= longest_name

// `spot` is where it is as the scene opens. With no swivel, it faces away from the center.
pub data Piece { name: Name, kind: Kind, spot: Spot, width: Width, swivel: Swivel = 0 }
  // Doorways all face outward, so that two on the same bearing can be walked straight through.
  where kind != :doorway or swivel == 0

pub Piece is Json

pub fn Piece.new(name: Name, kind: Kind, spot: Spot) -> Piece {
  Piece { name, kind, spot, width: kind.usual_width }
}

pub fn Piece.can_swivel(self) -> Bool { @kind is :wall | :bench }

// From its front to its back.
pub fn Piece.depth(self) -> Int {
  match @kind.shape {
    :round => @width
    :slab(depth) => depth
    :posts => post_depth
  }
}

// Whether some of it is off the floor that its middle is on, where a turn would drag it apart.
pub fn Piece.straddles_an_edge(self, rims: Rims) -> Bool {
  // A doorway is its two posts, and no part of either may be off the floor that it goes round with.
  claim if @kind == :doorway {
    result == any x: Int {
      any y: Int {
        is_in_a_post(self, x, y) and not is_on_floor_of(@spot, rims, x, y)
      }
    }
  }

  match @kind.shape {
    :round => has_an_edge_within(rims, @reach_of_circle())
    :slab(_) => has_an_edge_within(rims, @reach_of_slab())
    :posts => @has_a_post_off_its_floor(rims)
  }
}

// How near to the center a piece comes, and how far from it, in meters.
data Reach { nearest: F64, farthest: F64 }

fn has_an_edge_within(rims: Rims, reach: Reach) -> Bool {
  // A piece that only touches an edge mustn't be put over it by a float's last digit.
  (inner, outer) = (reach.nearest.round_to(9), reach.farthest.round_to(9))
  Drive.all.any(drive => inner < to_meters(rims.radius(drive)) < outer)
}

fn Piece.reach_of_circle(self) -> Reach {
  (radius, half_width) = (to_meters(@spot.radius), to_meters(@width) / 2.0)
  Reach { nearest: radius - half_width, farthest: radius + half_width }
}

fn Piece.reach_of_slab(self) -> Reach {
  (half_width, half_depth) = (to_meters(@width) / 2.0, to_meters(@depth()) / 2.0)
  center = Vector { y: to_meters(@spot.radius) }.turned(@swivel * degree)
  (along, across) = (center.x.abs(), center.y.abs())
  Reach {
    nearest: max(along - half_width, 0.0).hypot(max(across - half_depth, 0.0)),
    farthest: (along + half_width).hypot(across + half_depth),
  }
}
