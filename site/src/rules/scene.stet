// A Scene is all that a person has planned. Everything else on the page is worked out from it.
import json { Json }
import ./crossings { Limit }
import ./revolve { Drive, Revolve }
import ./route { Move }
import ./scenery { Name, Piece }
import ./schedule { Schedule, Tick, last_tick, second }
import ./spot { Spot }

// Each actor has a color of their own. There's no red, since that's kept for flags.
pub table Costume | color: Literal {
  sky             | "#7cc7ff"
  lime            | "#b8e46c"
  orchid          | "#eba3f5"
  lemon           | "#ffe873"
  mint            | "#72edc7"
  peach           | "#ffbd96"
  lavender        | "#b0abff"
  ivory           | "#f4f0e6"
}

pub const most_actors = 8
pub const most_pieces = 40

// `opening` is where they stand as the scene opens, and `means_contact` says that they sit or
// embrace there.
pub data Actor {
  name: Name,
  costume: Costume,
  opening: Spot,
  moves: Schedule<Move> = Schedule(),
  means_contact: Bool = false,
}

pub Actor is Json

pub data Scene {
  title: Name,
  revolve: Revolve,
  limit: Limit = 50,
  scenery: List<Piece> = [],
  actors: List<Actor> = [],
} where actors.size <= most_actors and scenery.size <= most_pieces

pub Scene is Json

// A round length that leaves some room after the last cue.
pub fn Scene.length(self) -> Tick {
  // The playhead stops here, so a cue that went on longer couldn't be watched to its end.
  claim every drive: Drive {
    every cue in @revolve.turns(drive).cues { cue.end() <= result }
  }

  claim every actor in @actors {
    every cue in actor.moves.cues { cue.end() <= result }
  }

  var end = @revolve.last_turn_end()
  for actor in @actors { end = max(end, actor.moves.end()) }
  ((end + 2 * second).ceil_div(10 * second) * 10 * second).clamp(30 * second, last_tick)
}
