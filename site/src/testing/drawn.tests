// Types for a test's parameters, from which it gets revolves and scenes that are drawn at random.
import ../rules/revolve { Revolve, Rims }
import ../rules/route { Move }
import ../rules/scene { Actor, Scene }
import ../rules/scenery { Kind, Piece, Swivel, Width }
import ../rules/schedule { Cue, Schedule, second, shortest_cue }
import ../rules/spot { Spot }
import ../rules/turn { Turn }
import ./builders { actor_at, staged }

// Drawn cues are brief, so that they overlap those of other floors, and so that a plain model can
// afford to look at every tick. A file can put them on any tick, and not only on tenths.
type Wait = Int where 0 <= it <= 2 * second
type Brief = Int where shortest_cue <= it <= 4 * second

pub data DrawnCue<T> { wait: Wait, length: Brief, what: T }
pub data DrawnCues<T> { first: DrawnCue<T>, more: List<DrawnCue<T>> } where more.size <= 2

pub fn DrawnCues.schedule<T: Copy + Owned>(self) -> Schedule<T> {
  var cues = Schedule<T>.new()
  for drawn in [@first] + @more {
    _ = cues.add(Cue { start: cues.end() + drawn.wait, length: drawn.length, what: drawn.what })
  }

  cues
}

pub data DrawnRevolve { rims: Rims, disk: DrawnCues<Turn>, ring: DrawnCues<Turn> }

pub fn DrawnRevolve.revolve(self) -> Revolve {
  Revolve { rims: @rims, disk_turns: @disk.schedule(), ring_turns: @ring.schedule() }
}

data DrawnPiece { kind: Kind, spot: Spot, width: Width, swivel: Swivel }
data DrawnActor { opening: Spot, moves: DrawnCues<Move>, means_contact: Bool }

pub data DrawnScene { revolve: DrawnRevolve, scenery: List<DrawnPiece>, actors: List<DrawnActor> }
  where scenery.size <= 3 and actors.size <= 3

pub fn DrawnScene.scene(self) -> Scene {
  scenery = @scenery.map(it => Piece {
    name: "Piece",
    kind: it.kind,
    spot: it.spot,
    width: it.width,
    swivel: if it.kind == :doorway { 0 } else { it.swivel },
  })

  cast = @actors.map(it => Actor {
    ..actor_at("Actor", it.opening, it.moves.schedule().cues),
    means_contact: it.means_contact,
  })

  staged(cast, scenery: scenery, revolve: @revolve.revolve())
}
