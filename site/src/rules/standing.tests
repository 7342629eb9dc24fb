import ../testing/builders { actor, hold, steady, turning, walk }
import ./revolve { Revolve }
import ./route { Move }
import ./schedule { Cue }
import ./spot { Spot }

fn spells(revolve: Revolve, radius: Int, moves: [Cue<Move>] = []) -> List<(Drive, Int, Int, Int)> {
  ann = actor("Ann", radius, 0, moves)
  warnings([Blocking(ann, revolve, 50)]).map(it => (it.edge, Int(it.start), Int(it.end), it.speed))
}

test "a warning reaches 0.15 m to each side of each edge, and no farther" {
  revolve = turning(disk: [steady(0, 10, 180)], ring: [steady(0, 10, -180)])
  for radius in [2850, 3150] { expect spells(revolve, radius) == [(:disk, 0, 1000, 189)] }
  for radius in [4850, 5150] { expect spells(revolve, radius) == [(:ring, 0, 1000, 158)] }
  for radius in [2849, 3151, 4849, 5151] { expect spells(revolve, radius) == [] }
}

test "a spell runs on through holds and from turn to turn, until the edge slows or the scene ends" {
  turns = [steady(0, 10, 180), steady(10, 20, -360), steady(20, 30, 10), steady(590, 600, 90)]
  expect spells(turning(ring: turns), 5000, [hold(5, 12, :stage), hold(12, 25, :disk)])
    == [(:ring, 0, 2000, 315), (:ring, 59000, 60000, 79)]
}

test "a spell only has the hundredths in which the edge is over the limit" {
  // The ring's edge gains 0.654 m/s in each of 4 s, and so passes 0.5 m/s after 0.764 s.
  var turn = steady(0, 10, 180)
  (turn.what.ease_in, turn.what.ease_out) = (400, 400)
  expect spells(turning(ring: [turn]), 5000) == [(:ring, 76, 924, 262)]
}

test "a walk breaks a spell, even one that stays on the edge" {
  moves = [walk(2, 4, :ring, Spot.at(5000, 0)), walk(6, 8, :ring, Spot.at(3000, 0))]
  expect spells(turning(ring: [steady(0, 10, 180)]), 5000, moves)
    == [(:ring, 0, 200, 158), (:ring, 400, 600, 158), (:disk, 800, 1000, 95)]
}
