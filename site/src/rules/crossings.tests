import ../testing/builders { hold, route_of, steady, turning, walk }
import ./revolve { Rims, narrowest_ring }
import ./route { Move }
import ./schedule { Cue, shortest_cue }
import ./spot { Spot, stage_radius }

// Walks in at 1 m/s, and so is at the ring's edge after 1 s and at the disk's after 3 s.
fn walking_in(revolve: Revolve) -> Route {
  route_of(revolve, Spot.at(6000, 0), [walk(0, 4, :stage, Spot.at(2000, 0))])
}

test "an edge's speed is how fast its two sides pass each other" {
  // At 5 m, 3° a second is 0.262 m/s. At 3 m, 9° and 3° in opposite ways are 0.628 m/s.
  route = walking_in(turning(disk: [steady(0, 10, 90)], ring: [steady(0, 10, -30)]))
  expect find(route, 50) == [
    Crossing { tick: 99, edge: :ring, is_inward: true, speed: 27, is_flagged: false },
    Crossing { tick: 299, edge: :disk, is_inward: true, speed: 63, is_flagged: true },
  ]
  expect [0, 26, 27, 62, 63].map(limit => find(route, limit).count(it => it.is_flagged))
    == [2, 2, 1, 1, 0]
}

test "floors that turn together have a still edge between them" {
  route = walking_in(turning(disk: [steady(0, 10, 360)], ring: [steady(0, 10, 360)]))
  expect find(route, 0).map(it => (it.speed, it.is_flagged)) == [(315, true), (0, false)]
}

test "a step's half second can reach outside its walk, and outside the scene" {
  // She's on the disk's edge, so she crosses in the first hundredth of her walk, or in its last.
  (near, far) = (Spot.at(3000, 0), Spot.at(4000, 0))
  (turn, opening, move, tick) = each(
    (steady(0, 10, 180), near, walk(10, 11, :disk, far), 1000),
    (steady(10, 20, 180), far, walk(9, 10, :stage, near), 999),
    (steady(0, 10, 180), near, walk(0, 1, :ring, far), 0),
    (steady(590, 600, 180), far, walk(599, 600, :stage, near), last_tick - 1),
  )
  route = route_of(turning(disk: [turn]), opening, [move])
  expect find(route, 50).map(it => (it.tick, it.speed, it.is_flagged)) == [(tick, 95, true)]
}

test "a walk that barely clips the ring steps on and off it" {
  // Its middle is 5.77 m × cos 30° from the center, which is 3 mm inside the edge.
  route = route_of(turning(), Spot.at(5770, 30), [walk(0, 2, :stage, Spot.at(5770, -30))])
  expect find(route, 50).map(it => (it.from(), it.onto())) == [(:stage, :ring), (:ring, :stage)]
}

test "standing or holding right on an edge crosses nothing, but the first step off it does" {
  revolve = turning(disk: [steady(0, 30, 777)])
  route = route_of(revolve, Spot.at(3000, 17), [
    hold(3, 9, :stage), walk(10, 11, :disk, Spot.at(4900, 220)),
  ])
  expect find(route, 50).map(it => it.tick) == [1000]
}

test "even the fastest walk sets foot on the narrowest ring" (drawn: Rims, degrees: u16) {
  revolve = Revolve { rims: Rims { disk: drawn.disk, ring: drawn.disk + narrowest_ring } }
  across = Move { frame: :stage, mark: Spot.at(stage_radius, Int(degrees) + 180) }
  route = route_of(revolve, Spot.at(stage_radius, degrees), [
    Cue { start: 0, length: shortest_cue, what: across },
  ])
  found = find(route, 50)
  expect found.map(it => (route.floor_at(it.tick), route.floor_at(it.landing())))
    == [(:stage, :ring), (:ring, :disk), (:disk, :ring), (:ring, :stage)]
}
