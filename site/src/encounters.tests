// Scenes in which people run into things, for the tests of the rules and of the page.
import ./rules/revolve { Revolve }
import ./rules/route { Move }
import ./rules/samples { hold, steady, turning, walk }
import ./rules/scene { Actor, Costume, Scene }
import ./rules/scenery { Kind, Name, Piece, Width }
import ./rules/schedule { Cue, Schedule }
import ./rules/spot { Spot }

pub fn actor(name: Name, radius: Int, degrees: Int, moves: [Cue<Move>] = []) -> Actor {
  Actor { name, costume: :sky, opening: Spot.at(radius, degrees), moves: Schedule.in_order(moves) }
}

pub fn piece(kind: Kind, width: Width, radius: Int, degrees: Int) -> Piece {
  Piece { name: kind.label, kind, spot: Spot.at(radius, degrees), width }
}

pub fn staged(actors: [Actor], scenery: [Piece] = [], revolve: Revolve = Revolve {}) -> Scene {
  var scene = Scene { title: "Encounter", revolve, scenery, actors }
  for i in 0..actors.size { scene.actors[i].costume = Costume.all[i] }
  scene
}

pub fn ticked(take cue: Cue<Move>) -> Cue<Move> {
  Cue { ..cue, what: Move { ..cue.what, means_contact: true } }
}

// The ring brings a lamp round to the front twice, at 5 s and at 23 s.
pub fn lamp_comes_round(moves: [Cue<Move>] = [hold(0, 36, :stage)]) -> Scene {
  staged(
    [actor("Hal", 4000, 0, moves)],
    scenery: [piece(:lamp, 400, 4000, 260)],
    revolve: turning(ring: [steady(0, 36, 720)]),
  )
}

pub fn walk_through(kind: Kind, width: Width) -> Scene {
  staged([actor("Wyn", 2800, 0, [walk(0, 2, :stage, Spot.at(800, 0))])], scenery: [
    piece(kind, width, 1800, 0),
  ])
}

pub fn changing_places() -> Scene {
  staged([
    actor("Ann", 2000, 90, [walk(0, 5, :stage, Spot.at(2000, 270))]),
    actor("Bob", 2000, 270, [walk(0, 5, :stage, Spot.at(2000, 90))]),
  ])
}

pub fn side_by_side(bob_radius: Int) -> Scene {
  staged([actor("Ann", 1000, 0), actor("Bob", bob_radius, 0)])
}

pub fn taking_a_seat(kind: Kind, move: Cue<Move>) -> Scene {
  staged([actor("Wyn", 6000, 0, [move])], scenery: [piece(kind, 1400, 4000, 0)])
}

// The ring brings a lamp to the front at 10 s, just as Wyn crosses it.
pub fn lamp_in_the_way() -> Scene {
  staged(
    [actor("Wyn", 6000, 0, [walk(8, 12, :stage, Spot.at(2000, 0))])],
    scenery: [piece(:lamp, 600, 4000, 315)],
    revolve: turning(ring: [steady(0, 20, 90)]),
  )
}
