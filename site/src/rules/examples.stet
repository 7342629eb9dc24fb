// Scenes to start from.
import ./revolve { Floor, Revolve }
import ./route { Move }
import ./scene { Actor, Costume, Scene }
import ./scenery { Kind, Name, Piece, Width }
import ./schedule { Cue, Schedule, second }
import ./spot { Spot }
import ./turn { Degrees, Direction, Turn }

pub fn all() -> List<Scene> { [night_visitor(), straight_or_curved(), chase()] }

pub fn empty() -> Scene { Scene { title: "Untitled scene", revolve: Revolve {} } }

pub fn night_visitor() -> Scene {
  Scene {
    title: "The Night Visitor",
    revolve: Revolve {
      disk_turns: cues([turn(6, 30, :counterclockwise, 450), turn(36, 48, :clockwise, 120)]),
      ring_turns: cues([turn(1, 14, :clockwise, 150), turn(36, 48, :clockwise, 120)]),
    },
    scenery: [
      piece("Front door", :doorway, Spot.at(2400, 90), 1100),
      piece("Garden gate", :doorway, Spot.at(4700, 210), 1400),
      piece("Left wall", :wall, Spot.at(2350, 121), 1500),
      piece("Right wall", :wall, Spot.at(2350, 59), 1500),
      piece("Table", :table, Spot.at(1800, 330), 1000),
      piece("Park bench", :bench, Spot.at(4550, 300), 1400),
      piece("Street lamp", :lamp, Spot.at(4700, 330), 400),
      piece("Gate lamp", :lamp, Spot.at(4700, 240), 400),
      piece("Birch", :tree, Spot.at(4450, 38), 1000),
      piece("Rowan", :tree, Spot.at(4450, 105), 1000),
    ],
    actors: [
      actor("Ada", :sky, Spot.at(3700, 0), [hold(1, 14), walk(31, 34, :disk, Spot.at(1000, 90))]),
      actor("Ben", :lime, Spot.at(1400, 40), [walk(39, 45, :disk, Spot.at(4000, 215))]),
      actor("Cleo", :orchid, Spot.at(6000, 300), [walk(17, 22, :stage, Spot.at(1500, 310))]),
    ],
  }
}

// Both cross the turning disk, one in a line that's straight underfoot, and one in a line that
// looks straight.
fn straight_or_curved() -> Scene {
  Scene {
    title: "Straight or Curved?",
    revolve: Revolve { disk_turns: cues([turn(0, 27, :clockwise, 400)]) },
    actors: [
      actor("Flo", :peach, Spot.at(2600, 40), [walk(3, 11, :disk, Spot.at(2600, 220))]),
      actor("Vic", :mint, Spot.at(2600, 245), [walk(15, 23, :stage, Spot.at(2600, 290))]),
    ],
  }
}

fn chase() -> Scene {
  Scene {
    title: "A Chase on the Spot",
    revolve: Revolve {
      disk_turns: cues([turn(2, 26, :clockwise, 270)]),
      ring_turns: cues([turn(2, 26, :clockwise, 720)]),
    },
    scenery: [
      piece("Oak", :tree, Spot.at(1800, 30), 1600),
      piece("Ash", :tree, Spot.at(2000, 160), 1200),
      piece("Elm", :tree, Spot.at(1500, 270), 1400),
      piece("First lamp", :lamp, Spot.at(4700, 60), 400),
      piece("Second lamp", :lamp, Spot.at(4700, 180), 400),
      piece("Third lamp", :lamp, Spot.at(4700, 300), 400),
    ],
    actors: [
      actor("Thief", :lemon, Spot.at(3800, 335), [hold(2, 26)]),
      actor("Constable", :sky, Spot.at(3800, 35), [
        hold(2, 12), walk(12, 18, :stage, Spot.at(3800, 350)),
      ]),
    ],
  }
}

fn cues<T: Copy + Owned>(list: [Cue<T>]) -> Schedule<T> {
  Schedule.in_order(list) catch _ { panic("an example runs past the last tick") }
}

fn turn(from: Int, until: Int, direction: Direction, degrees: Degrees) -> Cue<Turn> {
  Cue.between(from, until, Turn { direction, degrees, ease_in: 3 * second, ease_out: 3 * second })
}

fn walk(from: Int, until: Int, frame: Floor, mark: Spot) -> Cue<Move> {
  Cue.between(from, until, Move { frame, mark })
}

fn hold(from: Int, until: Int) -> Cue<Move> { Cue.between(from, until, Move { frame: :stage }) }

fn piece(name: Name, kind: Kind, spot: Spot, width: Width) -> Piece {
  Piece { name, kind, spot, width }
}

fn actor(name: Name, costume: Costume, opening: Spot, moves: [Cue<Move>]) -> Actor {
  Actor { name, costume, opening, moves: cues(moves) }
}
