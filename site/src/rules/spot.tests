fn is_near(a: Vector, b: Vector) -> Bool { (a - b).length() < 1e-6 }

expect is_near(Spot.at(2000, 0).vector(), Vector { y: 2.0 })
expect is_near(Spot.at(2000, 90).vector(), Vector { x: -2.0 })
expect Spot.at(2000, 10).turned(-740 * degree) == Spot.at(2000, 350)
expect Vector { x: 99.0 }.spot() == Spot.at(stage_radius, 270)

test "spots and vectors agree" (spot: Spot, angle: i32) {
  expect is_near(spot.vector().spot().vector(), spot.vector())
  expect is_near(spot.turned(angle).vector(), spot.vector().turned(angle))
}
