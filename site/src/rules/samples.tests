// Short ways for the tests of the rules to write a revolve and a route.
import ./revolve { Floor, Revolve }
import ./route { Move, Route }
import ./schedule { Cue, Schedule, second }
import ./spot { Spot }
import ./turn { Direction, Turn }

// A turn at one speed between two times in seconds. It's counterclockwise if `degrees` is negative.
pub fn steady(from: Int, until: Int, degrees: Int) -> Cue<Turn> {
  direction: Direction = if degrees < 0 { :counterclockwise } else { :clockwise }
  Cue.between(from, until, Turn { direction, degrees: degrees.abs() })
}

pub fn walk(from: Int, until: Int, frame: Floor, mark: Spot) -> Cue<Move> {
  Cue.between(from, until, Move { frame, mark })
}

pub fn hold(from: Int, until: Int, frame: Floor) -> Cue<Move> {
  Cue.between(from, until, Move { frame })
}

// Its disk has a radius of 3 m, and its ring one of 5 m.
pub fn turning(disk: [Cue<Turn>] = [], ring: [Cue<Turn>] = []) -> Revolve {
  Revolve { disk_turns: Schedule.in_order(disk), ring_turns: Schedule.in_order(ring) }
}

pub fn route_of(revolve: Revolve, opening: Spot, moves: [Cue<Move>]) -> Route {
  Route(revolve, opening, Schedule.in_order(moves))
}
