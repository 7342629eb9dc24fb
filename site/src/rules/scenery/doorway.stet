// A doorway is two posts, with its width clear between them, and it faces out from the center. It's
// in line with another, or with the audience, while a path of shoulder width fits through, running
// straight out from the center. The posts' depth doesn't narrow that path.
part of scenery

// In millimeters.
pub const post_width = 140
pub const post_depth = 320
const path_width = 500

// However narrow it is, it's in line with the audience while it's this near to facing them
// squarely, since “Bring to the front” gets it no nearer.
pub const least_play_with_audience = degree / 2

pub fn Piece.lets_the_path_through(self) -> Bool { @kind == :doorway and @width >= path_width }

// How far the path can swing to either side of a doorway's middle, and still fit.
pub fn Piece.play(self) -> Int {
  (radius, half_width) = (to_meters(@spot.radius), to_meters(@width) / 2.0)
  to_post = half_width.atan2(radius)
  clearance = min(to_meters(path_width) / 2.0 / radius.hypot(half_width), 1.0).asin()
  ((to_post - clearance).to_degrees() * F64(degree)).round().to_int_clamped(0, full_circle)
}

// This compares squares of distances in halves of a millimeter, so a post that only touches an edge
// is told exactly from one that's over it.
fn Piece.has_a_post_off_its_floor(self, rims: Rims) -> Bool {
  (inside, outside) = (Int(@width), @width + 2 * post_width)
  (back, front) = (max(2 * @spot.radius - post_depth, 0), 2 * @spot.radius + post_depth)
  (nearest, farthest) = (inside * inside + back * back, outside * outside + front * front)
  (disk, ring) = (4 * rims.disk * rims.disk, 4 * rims.ring * rims.ring)

  // If any point is off the floor, one of these two is.
  prove is_in_a_post(self, inside, back) and is_in_a_post(self, outside, front)
  match rims.floor_at(@spot.radius) {
    :disk => farthest > disk
    :ring => nearest < disk or farthest > ring
    :stage => nearest < ring
  }
}

// A point is in halves of a millimeter from the center, with y running out through the doorway.
// The sizes are written out again, so that a slip in the constants can't be in the claim too.
spec fn is_in_a_post(doorway: Piece, x: Int, y: Int) -> Bool {
  0 <= x.abs() - doorway.width <= 2 * 140 and (y - 2 * doorway.spot.radius).abs() <= 320
}

// A point that's on an edge is on both of its floors.
spec fn is_on_floor_of(spot: Spot, rims: Rims, x: Int, y: Int) -> Bool {
  (square, disk, ring) = (x * x + y * y, 4 * rims.disk * rims.disk, 4 * rims.ring * rims.ring)
  if spot.radius <= rims.disk { return square <= disk }
  if spot.radius <= rims.ring { disk <= square <= ring } else { ring <= square }
}
