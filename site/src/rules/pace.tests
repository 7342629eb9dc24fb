import ../testing/builders { hold, route_of, steady, turning, walk }
import ./crossings
import ./route { Move }
import ./schedule { Cue }
import ./spot { Spot }
import ./turn { Turn }

fn stretches_of(revolve: Revolve, opening: Spot, move: Cue<Move>) -> List<Stretch> {
  route = route_of(revolve, opening, [move])
  stretches(revolve, route.legs[0], crossings.find(route, 50))
}

test "to look still, an actor walks against the floor at its own speed" {
  // A circle of radius 2 m is 12.566 m round.
  [only] = stretches_of(turning(disk: [steady(0, 10, 360)]), Spot.at(2000, 0), hold(0, 10, :stage))
    else panic("one stretch")
  expect only.top_speed.is_near(1.2566, 0.001) and only.distance.is_near(12.566, 0.001)
  expect only.headings() == ["stage left"]
}

test "a walk that's fixed to the floor beneath it is no harder for the turn" {
  [only] = stretches_of(
    turning(disk: [steady(0, 10, 900)]),
    Spot.at(2000, 0),
    walk(1, 6, :disk, Spot.at(2000, 180)),
  ) else panic("one stretch")
  expect only.top_speed.is_near(0.8, 1e-6) and only.average_speed().is_near(0.8, 1e-6)
}

test "a walk that looks even needs a different pace on each floor" {
  revolve = turning(disk: [steady(0, 10, 180)], ring: [steady(0, 10, -90)])
  found = stretches_of(revolve, Spot.at(6000, 0), walk(0, 4, :stage, Spot.at(2000, 0)))
  expect found.map(it => (it.floor, it.start, it.end))
    == [(:stage, 0, 100), (:ring, 100, 300), (:disk, 300, 400)]

  // The walk is 1 m/s inward. The ring's edge adds 0.785 m/s across that, and the disk's 0.942.
  expect found.map(it => it.top_speed.to_fixed(2)) == ["1.00", "1.27", "1.37"]
  expect found.flat_map(it => it.headings()) == ["upstage", "up right", "up left"]
}

test "the top speed is caught just before a sudden stop" {
  turn = Cue.between(0, 2, Turn { direction: :clockwise, degrees: 90, ease_in: 200 })
  found = stretches_of(turning(disk: [turn]), Spot.at(1000, 0), hold(0, 5, :stage))
  expect found[0].top_speed.is_near(1.571, 0.005) and found[0].distance.is_near(1.571, 0.001)
}

test "the top speed is caught when a gentle start runs straight into a gentle stop" {
  // They meet after 0.25 s, at 120° a second. The ticks on either side average 98% of that.
  turn = Turn { direction: :clockwise, degrees: 30, ease_in: 200, ease_out: 200 }
  revolve = turning(disk: [Cue { start: 0, length: 50, what: turn }])
  found = stretches_of(revolve, Spot.at(2000, 0), hold(0, 5, :stage))
  expect found[0].top_speed.is_near(4.105, 0.001) and Gait.at(found[0].top_speed) == :impossible
}

type Sweep = Int where 1 <= it <= 500

test "someone who walks as they're told, and is carried by the floor, arrives at the mark" (
  from: Spot,
  to: Spot,
  frame: Floor,
  disk: Sweep,
  ring: Sweep,
) {
  revolve = turning(disk: [steady(0, 20, disk)], ring: [steady(2, 22, -ring)])
  route = route_of(revolve, from, [walk(1, 6, frame, to)])
  var position = route.spot_at(100).vector()
  for tick in 100..600 {
    position += velocity_on(route, tick) / F64(second)
    position = position.turned(revolve.rate(route.floor_at(tick), tick))
  }

  // Each tick's step is straight where the path curves, which adds up to a few centimeters.
  expect (position - route.spot_at(600).vector()).length() < 0.2
}

test "each heading covers an eighth of a circle" {
  // The audience's left is the actors' right.
  (degrees, name) = each(
    (0, "downstage"),
    (45, "down right"),
    (90, "stage right"),
    (135, "up right"),
    (180, "upstage"),
    (-135, "up left"),
    (-90, "stage left"),
    (-45, "down left"),
  )
  expect heading(Spot.at(1000, degrees + each(-22, 0, 22)).vector()) == name
}

expect [0.0, 0.01, 0.89, 0.9, 1.49, 1.5, 2.09, 2.1, 3.99, 4.0].map(speed => Gait.at(speed))
  == [:still, :stroll, :stroll, :walk, :walk, :brisk, :brisk, :run, :run, :impossible]
