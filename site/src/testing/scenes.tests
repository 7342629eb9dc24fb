// The scenes that several files of tests share. Their figures are easy to work out by hand.
import ../rules/route { Move }
import ../rules/scene { Scene }
import ../rules/scenery { Kind, Piece, Width }
import ../rules/schedule { Cue }
import ../rules/spot { Spot }
import ./builders { actor, hold, piece, staged, steady, turning, walk }

// The disk goes clockwise at 18° a second for 25 s. From 5 s to 15 s, the ring goes the other way
// at 9°. Sam only stands, Hal holds still for a while, and Wyn walks in from the front at 1 m/s.
pub fn drill() -> Scene {
  cast = [
    actor("Sam", 1000, 0),
    actor("Hal", 2000, 90, [hold(5, 10, :stage)]),
    actor("Wyn", 6000, 0, [walk(10, 14, :stage, Spot.at(2000, 0))]),
  ]
  scenery = [
    Piece("Door", :doorway, Spot.at(2000, 270)),
    Piece("Gate", :doorway, Spot.at(4000, 90)),
  ]
  revolve = turning(disk: [steady(0, 25, 450)], ring: [steady(5, 15, -90)])
  Scene { ..staged(cast, scenery: scenery, revolve: revolve), title: "Drill", limit: 100 }
}

// The ring brings a lamp round to the front twice, at 5 s and at 23 s.
pub fn lamp_comes_round(moves: [Cue<Move>] = [hold(0, 36, :stage)]) -> Scene {
  staged(
    [actor("Hal", 4000, 0, moves)],
    scenery: [piece(:lamp, 400, 4000, 260)],
    revolve: turning(ring: [steady(0, 36, 720)]),
  )
}

pub fn walk_through(kind: Kind, width: Width) -> Scene {
  staged([actor("Wyn", 2800, 0, [walk(0, 2, :stage, Spot.at(800, 0))])], scenery: [
    piece(kind, width, 1800, 0),
  ])
}

pub fn changing_places() -> Scene {
  staged([
    actor("Ann", 2000, 90, [walk(0, 5, :stage, Spot.at(2000, 270))]),
    actor("Bob", 2000, 270, [walk(0, 5, :stage, Spot.at(2000, 90))]),
  ])
}

pub fn side_by_side(bob_radius: Int) -> Scene {
  staged([actor("Ann", 1000, 0), actor("Bob", bob_radius, 0)])
}

pub fn taking_a_seat(kind: Kind, move: Cue<Move>) -> Scene {
  staged([actor("Wyn", 6000, 0, [move])], scenery: [piece(kind, 1400, 4000, 0)])
}

// The ring brings a lamp to the front at 10 s, just as Wyn crosses it.
pub fn lamp_in_the_way() -> Scene {
  staged(
    [actor("Wyn", 6000, 0, [walk(8, 12, :stage, Spot.at(2000, 0))])],
    scenery: [piece(:lamp, 600, 4000, 315)],
    revolve: turning(ring: [steady(0, 20, 90)]),
  )
}

// In a `solo`, Wyn lands on the ring halfway through this.
pub fn onto_the_ring(from: Int, until: Int) -> Cue<Move> {
  walk(from, until, :stage, Spot.at(4000, 0))
}
