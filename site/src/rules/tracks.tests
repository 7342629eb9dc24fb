import ../testing/drawn { DrawnCues, DrawnRevolve }
import ./route { Move }
import ./spot { Spot }

test "a track has what the route and the revolve give for each tick, and after the last cue" (
  drawn: DrawnRevolve,
  opening: Spot,
  moves: DrawnCues<Move>,
  floor: Floor,
) {
  revolve = drawn.revolve()
  (angles, route) = (Angles(revolve), Route(revolve, opening, moves.schedule()))
  (actor, notch) = (places(angles, route), notches(angles, floor))
  for tick in List.filled_by(2000, i => i) + [last_tick] {
    expect actor.at(tick) == route.spot_at(tick).vector()
    expect notch.at(tick) == bodies.notch_at(revolve.angle(floor, tick))
  }
}
