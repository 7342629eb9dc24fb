// How far an actor overlaps something, found by laying out its corners as README.md describes
// them. It shares no sums or sizes with bodies.stet, and must be kept apart from it.
import ./bodies { Body, actors_touch, against, notch_at }
import ./scenery { Kind, Piece, Swivel, Width }
import ./spot { Bearing, Spot, Vector, degree }

// In millimeters, with angles going from x toward y.
data Point { x: F64 = 0.0, y: F64 = 0.0 }

fn Point.toward(self, angle: Int, distance: F64) -> Point {
  radians = (F64(angle) / 1e6).to_radians()
  Point { x: @x + distance * radians.cos(), y: @y + distance * radians.sin() }
}

fn point(spot: Spot) -> Point { Point {}.toward(spot.bearing, F64(spot.radius)) }
fn between(a: Point, b: Point) -> F64 { (a.x - b.x).hypot(a.y - b.y) }

// It's 0 from anywhere inside.
fn to_rectangle(from: Point, middle: Point, facing: Int, width: F64, depth: F64) -> F64 {
  corners = [(1.0, 1.0), (-1.0, 1.0), (-1.0, -1.0), (1.0, -1.0)].map(
    ((out, side)) => middle
      .toward(facing, out * depth / 2.0)
      .toward(facing + 90_000_000, side * width / 2.0)
  )
  var nearest = F64.infinity(), is_inside = true
  for i, a in corners {
    b = corners[(i + 1) % 4]
    (dx, dy) = (b.x - a.x, b.y - a.y)
    if dx * (from.y - a.y) < dy * (from.x - a.x) { is_inside = false }
    share = (((from.x - a.x) * dx + (from.y - a.y) * dy) / (dx * dx + dy * dy)).clamp(0.0, 1.0)
    nearest = min(nearest, between(from, Point { x: a.x + share * dx, y: a.y + share * dy }))
  }

  if is_inside { 0.0 } else { nearest }
}

// `seen` is where the piece's middle has got to.
pub fn overlaps_piece(actor: Spot, piece: Piece, seen: Spot) -> Bool {
  (from, middle, width) = (point(actor), point(seen), F64(piece.width))
  facing = seen.bearing + piece.swivel * 1_000_000
  gap = match piece.kind {
    :table | :tree | :lamp => between(from, middle) - width / 2.0
    :wall => to_rectangle(from, middle, facing, width, 160.0)
    :bench => to_rectangle(from, middle, facing, width, 500.0)
    :doorway => {
      posts = [-90_000_000, 90_000_000].map(it => middle.toward(facing + it, width / 2.0 + 70.0))
      min(
        to_rectangle(from, posts[0], facing, 140.0, 320.0),
        to_rectangle(from, posts[1], facing, 140.0, 320.0),
      )
    }
  }

  (250.0 - gap).round_to(6) > 5.0
}

pub fn overlaps_actor(one: Spot, other: Spot) -> Bool {
  (500.0 - between(point(one), point(other))).round_to(6) > 5.0
}

fn touches(actor: Spot, piece: Piece, angle: Int) -> Bool {
  Body(piece).touches(against(actor.vector(), notch_at(angle)))
}

test "a piece is touched from just where the model says, all round it" (
  kind: Kind,
  spot: Spot,
  width: Width,
  swivel: Swivel,
  angle: Bearing,
) {
  piece = Piece {
    name: "Piece",
    kind,
    spot,
    width,
    swivel: if kind == :doorway { 0 } else { swivel },
  }

  seen = spot.turned(angle)
  for i in -25..=25 {
    for j in -25..=25 {
      aside = Vector { x: F64(i), y: F64(j) } * (F64(width + 900) / 50_000.0)
      actor = (seen.vector() + aside).spot()
      expect touches(actor, piece, angle) == overlaps_piece(actor, piece, seen)
    }
  }
}

test "an overlap of just 5 mm is no contact and one of 6 mm is, however the floor has turned" {
  (kind, width, swivel, half_depth) = each(
    (Kind.wall, 2000, 0, 80),
    (:wall, 2000, 90, 1000),
    (:bench, 1400, 180, 250),
    (:table, 1000, 0, 500),
    (:tree, 1600, 0, 800),
    (:lamp, 400, 0, 200),
  )
  piece = Piece { name: "Piece", kind, spot: Spot.at(2000, 17), width, swivel }
  for degrees in -3600..3600 by 7 {
    for (overlap, is_contact) in [(5, false), (6, true)] {
      actor = Spot.at(2000 + half_depth + 250 - overlap, 17 + degrees)
      expect touches(actor, piece, degrees * degree) == is_contact
      other = Spot.at(actor.radius + 500 - overlap, 17 + degrees)
      expect actors_touch(actor.vector(), other.vector()) == is_contact
    }
  }
}

test "a doorway's posts are 0.14 m by 0.32 m, with its width clear between them" {
  body = Body(Piece("Door", :doorway, Spot.at(0, 0)))
  for (x, y, dx, dy) in [(255, 0, 1, 0), (885, 0, -1, 0), (570, 405, 0, -1)] {
    for side in [-0.001, 0.001] {
      expect not body.touches(Vector { x: F64(x), y: F64(y) } * side)
      expect body.touches(Vector { x: F64(x + dx), y: F64(y + dy) } * side)
    }
  }
}
