// Short ways for the tests of the rules to write a revolve and a route.
import ./blocking { Blocking }
import ./contacts { Contact }
import ./revolve { Floor, Revolve, Rims }
import ./route { Move, Route }
import ./scene { Scene }
import ./schedule { Cue, Schedule, second, shortest_cue }
import ./spot { Spot }
import ./turn { Direction, Turn }

// A turn at one speed between two times in seconds. It's counterclockwise if `degrees` is negative.
pub fn steady(from: Int, until: Int, degrees: Int) -> Cue<Turn> {
  direction: Direction = if degrees < 0 { :counterclockwise } else { :clockwise }
  Cue.between(from, until, Turn { direction, degrees: degrees.abs() })
}

pub fn walk(from: Int, until: Int, frame: Floor, mark: Spot) -> Cue<Move> {
  Cue.between(from, until, Move { frame, mark })
}

pub fn hold(from: Int, until: Int, frame: Floor) -> Cue<Move> {
  Cue.between(from, until, Move { frame })
}

// Its disk has a radius of 3 m, and its ring one of 5 m.
pub fn turning(disk: [Cue<Turn>] = [], ring: [Cue<Turn>] = []) -> Revolve {
  Revolve { disk_turns: Schedule.in_order(disk), ring_turns: Schedule.in_order(ring) }
}

pub fn route_of(revolve: Revolve, opening: Spot, moves: [Cue<Move>]) -> Route {
  Route(revolve, opening, Schedule.in_order(moves))
}

pub fn cast_of(scene: Scene) -> List<Blocking> {
  scene.actors.map(it => Blocking(it, scene.revolve, scene.limit))
}

pub fn contacts_in(scene: Scene) -> List<Contact> {
  contacts.find(scene.revolve, cast_of(scene), scene.scenery)
}

// Drawn cues are brief, so that they overlap those of other floors, and so that a plain model can
// afford to look at every tick. A file can put them on any tick, and not only on tenths.
type Wait = Int where 0 <= it <= 2 * second
type Brief = Int where shortest_cue <= it <= 4 * second

pub data DrawnCue<T> { wait: Wait, length: Brief, what: T }
pub data DrawnCues<T> { first: DrawnCue<T>, more: List<DrawnCue<T>> } where more.size <= 2

pub fn DrawnCues.schedule<T: Copy + Owned>(self) -> Schedule<T> {
  var cues = Schedule<T>.new()
  for drawn in [@first] + @more {
    _ = cues.add(Cue { start: cues.end() + drawn.wait, length: drawn.length, what: drawn.what })
  }

  cues
}

pub data DrawnRevolve { rims: Rims, disk: DrawnCues<Turn>, ring: DrawnCues<Turn> }

pub fn DrawnRevolve.revolve(self) -> Revolve {
  Revolve { rims: @rims, disk_turns: @disk.schedule(), ring_turns: @ring.schedule() }
}

// The plain models use this in place of the rules' own `floor_at`.
pub fn floor_under(spot: Spot, rims: Rims) -> Floor {
  if spot.radius > rims.ring { :stage } else if spot.radius > rims.disk { :ring } else { :disk }
}
