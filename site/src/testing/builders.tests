// Short ways for any test to write a scene or a part of one, and to ask what comes of it.
import ../rules/blocking { Blocking }
import ../rules/contacts { Contact }
import ../rules/revolve { Floor, Revolve, Rims }
import ../rules/route { Move, Route }
import ../rules/scene { Actor, Costume, Scene }
import ../rules/scenery { Kind, Name, Piece, Width }
import ../rules/schedule { Cue, Schedule }
import ../rules/spot { Spot }
import ../rules/turn { Direction, Turn }

// A turn at one speed between two times in seconds. It's counterclockwise if `degrees` is negative.
pub fn steady(from: Int, until: Int, degrees: Int) -> Cue<Turn> {
  direction: Direction = if degrees < 0 { :counterclockwise } else { :clockwise }
  Cue.between(from, until, Turn { direction, degrees: degrees.abs() })
}

pub fn walk(from: Int, until: Int, frame: Floor, mark: Spot) -> Cue<Move> {
  Cue.between(from, until, Move { frame, mark })
}

pub fn hold(from: Int, until: Int, frame: Floor) -> Cue<Move> {
  Cue.between(from, until, Move { frame })
}

pub fn ticked(take cue: Cue<Move>) -> Cue<Move> {
  Cue { ..cue, what: Move { ..cue.what, means_contact: true } }
}

// Its disk has a radius of 3 m, and its ring one of 5 m.
pub fn turning(disk: [Cue<Turn>] = [], ring: [Cue<Turn>] = []) -> Revolve {
  Revolve { disk_turns: Schedule.in_order(disk), ring_turns: Schedule.in_order(ring) }
}

pub fn actor(name: Name, radius: Int, degrees: Int, moves: [Cue<Move>] = []) -> Actor {
  actor_at(name, Spot.at(radius, degrees), moves)
}

pub fn actor_at(name: Name, opening: Spot, moves: [Cue<Move>]) -> Actor {
  Actor { name, costume: :sky, opening, moves: Schedule.in_order(moves) }
}

pub fn piece(kind: Kind, width: Width, radius: Int, degrees: Int) -> Piece {
  Piece { name: kind.label, kind, spot: Spot.at(radius, degrees), width }
}

// Each actor gets a costume of their own. The limit is 0.5 m/s.
pub fn staged(actors: [Actor], scenery: [Piece] = [], revolve: Revolve = Revolve {}) -> Scene {
  var scene = Scene { title: "Test", revolve, scenery, actors }
  for i in 0..actors.size { scene.actors[i].costume = Costume.all[i] }
  scene
}

// Wyn is alone, and opens 6 m out at the front.
pub fn solo(revolve: Revolve, moves: [Cue<Move>]) -> Scene {
  staged([actor("Wyn", 6000, 0, moves)], revolve: revolve)
}

pub fn route_of(revolve: Revolve, opening: Spot, moves: [Cue<Move>]) -> Route {
  Route(revolve, opening, Schedule.in_order(moves))
}

pub fn cast_of(scene: Scene) -> List<Blocking> {
  scene.actors.map(it => Blocking(it, scene.revolve, scene.limit))
}

pub fn contacts_in(scene: Scene) -> List<Contact> {
  contacts.find(scene.revolve, cast_of(scene), scene.scenery)
}

// The plain models use this in place of the rules' own `floor_at`.
pub fn floor_under(spot: Spot, rims: Rims) -> Floor {
  if spot.radius > rims.ring { :stage } else if spot.radius > rims.disk { :ring } else { :disk }
}
