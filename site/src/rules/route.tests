import ../testing/builders { hold, route_of, steady, turning, walk }

// The disk goes clockwise at 9° a second, and the ring the other way at 3°.
fn opposed() -> Revolve {
  turning(disk: [steady(0, 50, 450)], ring: [steady(0, 50, -150)])
}

test "someone who stands still goes with the floor beneath them" {
  (radius, degrees) = each((3000, 90), (3001, -30), (5000, -30), (5001, 0))
  expect route_of(opposed(), Spot.at(radius, 0), []).spot_at(1000) == Spot.at(radius, degrees)
}

test "a hold begins wherever the floor has brought the actor, who then rides on" {
  route = route_of(opposed(), Spot.at(2000, 0), [hold(10, 20, :stage)])
  expect route.spot_at(each(1000, 1001, 1500, 2000)) == Spot.at(2000, 90)
  expect route.spot_at(3000) == Spot.at(2000, 180)
}

test "an actor on the ring can keep pace with the disk" {
  route = route_of(opposed(), Spot.at(4000, 0), [hold(10, 20, :disk)])
  expect route.spot_at(2000) == Spot.at(4000, 60)
}

test "a walk in the audience's view looks straight, and the new floor takes over at its end" {
  route = route_of(opposed(), Spot.at(6000, 0), [walk(0, 10, :stage, Spot.at(2000, 0))])
  expect route.spot_at(500) == Spot.at(4000, 0)
  expect route.spot_at(2000) == Spot.at(2000, 90)
}

test "a walk that's fixed to the disk curves round with it" {
  route = route_of(opposed(), Spot.at(1000, 0), [walk(10, 20, :disk, Spot.at(4000, 0))])
  expect route.spot_at(1500) == Spot.at(2500, 135)
  expect route.spot_at(2000) == Spot.at(4000, 180)
  expect route.spot_at(3000) == Spot.at(4000, 150)
}
