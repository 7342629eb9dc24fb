import ../testing/builders { floor_under }
import ./revolve { largest_ring, narrowest_ring, smallest_disk }

test "a piece straddles an edge if any of it is on each side" {
  rims = Rims { disk: 3000, ring: 5000 }
  wall = Piece("Wall", :wall, Spot.at(2700, 40))
  expect not wall.straddles_an_edge(rims)
  expect Piece { ..wall, width: 2400 }.straddles_an_edge(rims)
  expect Piece { ..wall, swivel: 90 }.straddles_an_edge(rims)
  expect Piece("Table", :table, Spot.at(5400, 0)).straddles_an_edge(rims)
  expect not Piece("Table", :table, Spot.at(5500, 0)).straddles_an_edge(rims)
}

test "a table that just reaches an edge doesn't straddle it" {
  table = Piece { name: "Table", kind: :table, spot: Spot.at(2200, 0), width: 1200 }
  expect not table.straddles_an_edge(Rims { disk: 2800, ring: 5000 })
}

// The inspector sets sizes in steps of 50 mm.
type Steps = Int where 0 <= it <= 114
type Quarters = Int where -2 <= it <= 2

// The models below have their own sizes. A round piece has no depth.
table depth_of(kind: Kind) -> Int? {
  :wall  => 160
  :bench => 500
  else   => none
}

// The squares of its least and greatest distances from the center, in whole numbers, so that a
// piece that only touches an edge is told from one that's over it.
fn squared_reach(piece: Piece) -> (Int, Int) {
  (radius, half_width) = (piece.spot.radius, piece.width / 2)
  (outward, sideways) = match depth_of(piece.kind) {
    none => (half_width, 0)
    some(depth) if piece.swivel % 180 == 0 => (depth / 2, half_width)
    some(depth) => (half_width, depth / 2)
  }

  (max(radius - outward, 0).pow(2), (radius + outward).pow(2) + sideways.pow(2))
}

test "a piece that's set square straddles just the edges that pass through it" (
  kind: Kind,
  out: Steps,
  across: Steps,
  quarters: Quarters,
) {
  // A doorway goes by its posts, and has its own tests below.
  if kind == :doorway { return }
  swivel = 90 * quarters
  piece = Piece { name: "Any", kind, spot: Spot.at(50 * out, 7), width: 300 + 50 * across, swivel }
  (nearest, farthest) = squared_reach(piece)
  for disk in 1000..=5500 by 25 {
    expect piece.straddles_an_edge(Rims { disk, ring: disk + 500 })
      == [disk, disk + 500].any(rim => nearest < rim * rim < farthest)
  }
}

test "a swivel can take a wall across an edge" {
  wall = Piece("Wall", :wall, Spot.at(2500, 0))
  rims = Rims { disk: 3000, ring: 5000 }
  expect [40, -40, 140, 0, 10].filter(swivel => Piece { ..wall, swivel }.straddles_an_edge(rims))
    == [40, -40, 140]
}

// Its least and greatest distances from the center, in millimeters. This lays its corners out on
// the stage and goes round its sides, and so shares no sums with `reach_of_slab`.
fn outline_reach(piece: Piece) -> (F64, F64) {
  depth = depth_of(piece.kind) else panic("only a piece with corners swivels")
  angle = F64(piece.swivel).to_radians()
  corners = [(1, 1), (-1, 1), (-1, -1), (1, -1)].map(((side, face)) => {
    (along, across) = (F64(side * piece.width) / 2.0, F64(face * depth) / 2.0)
    (
      along * angle.cos() - across * angle.sin(),
      along * angle.sin() + across * angle.cos() + F64(piece.spot.radius),
    )
  })

  var nearest = F64.infinity(), farthest = 0.0, covers_the_center = true
  for i, (x, y) in corners {
    next = corners[(i + 1) % 4]
    (dx, dy) = (next.0 - x, next.1 - y)
    share = (-(x * dx + y * dy) / (dx * dx + dy * dy)).clamp(0.0, 1.0)
    nearest = min(nearest, (x + share * dx).hypot(y + share * dy))
    farthest = max(farthest, x.hypot(y))
    if x * dy < y * dx { covers_the_center = false }
  }

  (if covers_the_center { 0.0 } else { nearest }, farthest)
}

// At every swivel, this puts each edge on the millimeters around the piece's two extremes.
fn compare_at_every_swivel(unswiveled: Piece) {
  for swivel in -180..=180 {
    piece = Piece { ..unswiveled, swivel }
    (nearest, farthest) = outline_reach(piece)
    for extreme in [nearest, farthest] {
      closest = extreme.round().to_int_clamped()
      for rim in closest - 1..=closest + 1 {
        for (disk, ring) in [(rim, largest_ring), (smallest_disk, rim)] {
          if disk < smallest_disk or ring > largest_ring or ring - disk < narrowest_ring {
            continue
          }

          // An edge that's within a nanometer of an extreme only touches the piece.
          expect piece.straddles_an_edge(Rims { disk, ring })
            == [disk, ring].any(it => nearest + 1e-6 < F64(it) < farthest - 1e-6)
        }
      }
    }
  }
}

test "a wall or a bench straddles just the edges that pass through it, at every swivel" {
  for kind in [Kind.wall, Kind.bench] {
    compare_at_every_swivel(Piece("Any", kind, Spot.at(2500, 0)))
  }
}

test "a wall or a bench of any width, in any place, straddles just those edges too" (
  spot: Spot,
  width: Width,
  is_wall: Bool,
) {
  kind: Kind = if is_wall { :wall } else { :bench }
  compare_at_every_swivel(Piece { name: "Any", kind, spot, width })
}

// The squares of the distances from the center to every point along a post's sides, in halves of a
// millimeter. The other post is its mirror image.
fn squares_round_a_post(doorway: Piece) -> List<Int> {
  (inside, near) = (doorway.width, 2 * doorway.spot.radius - 320)
  var points = List<(Int, Int)>()
  for x in inside..=inside + 280 { points.extend([(x, near), (x, near + 640)]) }
  for y in near..=near + 640 { points.extend([(inside, y), (inside + 280, y)]) }
  points.map(((x, y)) => x * x + y * y)
}

test "a doorway straddles an edge just when some of a post is off its floor" (
  spot: Spot,
  width: Width,
) {
  doorway = Piece { name: "Any", kind: :doorway, spot, width }
  squares = squares_round_a_post(doorway).sorted()
  (least, most) = (squares[0], squares[squares.size - 1])
  for rim in smallest_disk..=largest_ring {
    for (disk, ring) in [(rim, largest_ring), (rim, rim + narrowest_ring), (smallest_disk, rim)] {
      if ring > largest_ring or ring - disk < narrowest_ring { continue }
      is_on_its_floor = match floor_under(spot, Rims { disk, ring }) {
        :disk => most <= 4 * disk * disk
        :ring => 4 * disk * disk <= least and most <= 4 * ring * ring
        :stage => 4 * ring * ring <= least
      }

      expect doorway.straddles_an_edge(Rims { disk, ring }) == not is_on_its_floor
    }
  }
}

test "a post that only touches an edge isn't off its floor" {
  // The outer corner is 1.8 m by 2.4 m from the center, and then the inner one is 0.7 m by 2.4 m.
  (width, radius, disk, is_off) = each(
    (3320, 2240, 3000, false),
    (3321, 2240, 3000, true),
    (1400, 2560, 2500, false),
    (1399, 2560, 2500, true),
  )
  doorway = Piece { name: "Door", kind: :doorway, spot: Spot.at(radius, 37), width }
  expect doorway.straddles_an_edge(Rims { disk, ring: 5000 }) == is_off
}
