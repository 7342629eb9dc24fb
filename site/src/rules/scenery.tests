test "a piece straddles an edge if any of it is on each side" {
  rims = Rims { disk: 3000, ring: 5000 }
  wall = Piece("Wall", :wall, Spot.at(2700, 40))
  expect not wall.straddles_an_edge(rims)
  expect Piece { ..wall, width: 2400 }.straddles_an_edge(rims)
  expect Piece { ..wall, swivel: 90 }.straddles_an_edge(rims)
  expect Piece("Table", :table, Spot.at(5400, 0)).straddles_an_edge(rims)
  expect not Piece("Table", :table, Spot.at(5500, 0)).straddles_an_edge(rims)
}

test "a table that just reaches an edge doesn't straddle it" {
  table = Piece { name: "Table", kind: :table, spot: Spot.at(2200, 0), width: 1200 }
  expect not table.straddles_an_edge(Rims { disk: 2800, ring: 5000 })
}

// The inspector sets sizes in steps of 50 mm.
type Steps = Int where 0 <= it <= 114
type Quarters = Int where -2 <= it <= 2

// The squares of its least and greatest distances from the center, in whole numbers, so that a
// piece that only touches an edge is told from one that's over it.
fn squared_reach(piece: Piece) -> (Int, Int) {
  (radius, half_width) = (piece.spot.radius, piece.width / 2)
  (outward, sideways) = match piece.kind.depth {
    none => (half_width, 0)
    some(depth) if piece.swivel % 180 == 0 => (depth / 2, half_width)
    some(depth) => (half_width, depth / 2)
  }

  (max(radius - outward, 0).pow(2), (radius + outward).pow(2) + sideways.pow(2))
}

test "a piece that's set square straddles just the edges that pass through it" (
  kind: Kind,
  out: Steps,
  across: Steps,
  quarters: Quarters,
) {
  swivel = if kind == :doorway { 0 } else { 90 * quarters }
  piece = Piece { name: "Any", kind, spot: Spot.at(50 * out, 7), width: 300 + 50 * across, swivel }
  (nearest, farthest) = squared_reach(piece)
  for disk in 1000..=5500 by 25 {
    expect piece.straddles_an_edge(Rims { disk, ring: disk + 500 })
      == [disk, disk + 500].any(rim => nearest < rim * rim < farthest)
  }
}
