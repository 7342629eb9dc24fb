import ../testing/builders { steady, turning }

fn doorway(radius: Int, degrees: Int) -> Piece { Piece("Door", :doorway, Spot.at(radius, degrees)) }

fn between_doorways(revolve: Revolve, scenery: [Piece]) -> List<(Int, Int, Int?)> {
  find(revolve, scenery)
    .filter(it => it.other is not none)
    .map(it => (it.opens, it.best, it.closes))
}

test "doorways line up once in every lap of a long turn" {
  // A path can swing 7.07° in the inner doorway, and 3.57° in the outer. The disk turns 10° a
  // second.
  found =
    between_doorways(turning(disk: [steady(0, 81, 810)]), [doorway(2000, 0), doorway(4000, 90)])
  expect found == [(794, 900, 1006), (4394, 4500, 4606), (7994, 8100, none)]
}

test "floors that turn opposite ways close the gap together" {
  revolve = turning(disk: [steady(0, 10, -60)], ring: [steady(0, 10, 120)])
  expect between_doorways(revolve, [doorway(2000, 90), doorway(4000, 0)]).map(it => it.1) == [500]
}

test "no lap is missed however fast the turn" {
  narrow = [Piece { ..doorway(2000, 0), width: 520 }, Piece { ..doorway(4000, 100), width: 520 }]
  expect between_doorways(turning(disk: [steady(0, 1, each(3600, -3600))]), narrow).size == 10
}

test "a doorway at the center lines up twice in a lap" {
  found = find(turning(disk: [steady(0, 36, 360)]), [doorway(0, 90)])
  expect found.map(it => (it.other, it.best)) == [(none, 900), (none, 2700)]
}

test "doorways that start in line and never move stay in line" {
  expect between_doorways(turning(), [doorway(2000, 359), doorway(6000, 1)]) == [(0, 0, none)]
}

test "doorways on one floor aren't listed, and nor are walls" {
  scenery = [doorway(1000, 0), doorway(2000, 0), Piece("Wall", :wall, Spot.at(4000, 0))]
  expect between_doorways(turning(disk: [steady(0, 10, 720)]), scenery).is_empty()
}

test "a doorway that's narrower than the path lines up with no other, but still faces the audience" {
  revolve = turning(disk: [steady(0, 36, 360)])
  (width, pairs_found) = each((300, 0), (499, 0), (500, 1))
  narrow = Piece { ..doorway(2000, 270), width }
  for scenery in [[narrow, doorway(4000, 90)], [doorway(4000, 90), narrow]] {
    expect between_doorways(revolve, scenery).size == pairs_found
  }

  expect find(revolve, [narrow])
    == [LineUp { doorway: 0, other: none, opens: 895, best: 900, closes: 905 }]
}

test "wide doorways that a path always fits through never go out of line" {
  // The path can swing 85° in the one at the center, and 7° in the other.
  scenery = [Piece { ..doorway(0, 270), width: 6000 }, Piece { ..doorway(4000, 0), width: 1500 }]
  expect between_doorways(turning(), scenery) == [(0, 0, none)]
  expect between_doorways(turning(disk: [steady(0, 72, 720)]), scenery) == [(0, 900, none)]
}
