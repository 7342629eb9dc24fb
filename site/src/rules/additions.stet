// Adds things to a scene, with first values that make sense at the moment that's being looked at.
import ./changes { Selection }
import ./revolve { Drive }
import ./route { Move, Route }
import ./scene { Actor, Costume, Scene, most_actors, most_pieces }
import ./scenery { Kind, Piece }
import ./schedule { Cue, Schedule, Tick, second, shortest_cue }
import ./spot { Spot, Vector }
import ./turn { Turn }

pub type NoRoom = for_scenery | for_actors

pub fn add_piece(edit scene: Scene, kind: Kind, now: Tick) -> Selection {
  if scene.scenery.size >= most_pieces { fail NoRoom.for_scenery }
  name = unused_name(kind.label, scene.scenery.map(it => "{it.name}"))
  scene.scenery.push(Piece(name, kind, clear_spot(scene, now)))
  :piece(scene.scenery.size - 1)
}

pub fn add_actor(edit scene: Scene, now: Tick) -> Selection {
  if scene.actors.size >= most_actors { fail NoRoom.for_actors }
  name = unused_name("Actor", scene.actors.map(it => "{it.name}"))
  unworn = Costume.all.first_where(costume => scene.actors.all(it => it.costume != costume))
  costume = unworn else panic("there's a costume for each actor")
  scene.actors.push(Actor { name, costume, opening: clear_spot(scene, now) })
  :actor(scene.actors.size - 1)
}

pub fn add_turn(edit scene: Scene, drive: Drive, now: Tick) -> Selection {
  edit turns = scene.revolve.turns(drive)
  turn = Turn { direction: :clockwise, degrees: 90, ease_in: 2 * second, ease_out: 2 * second }
  :turn(drive, turns.add(Cue { start: first_free(turns, now), length: 8 * second, what: turn }))
}

// The walk goes 2.5 m toward the center, over the floor that the actor is on.
pub fn add_walk(edit scene: Scene, actor: Size, now: Tick) -> Selection {
  (start, spot) = next_standing(scene, actor, now)
  frame = scene.revolve.rims.floor_at(spot.radius)
  from = scene.revolve.mark_under(spot, frame, start)
  mark = (from.vector() - Vector { y: 2.5 }.turned(from.bearing)).spot()
  cue = Cue { start, length: 3 * second, what: Move { frame, mark } }
  :move(actor, scene.actors[actor].moves.add(cue))
}

// The hold lasts until the floor beneath the actor next stops, or until their next move.
pub fn add_hold(edit scene: Scene, actor: Size, now: Tick) -> Selection {
  (start, spot) = next_standing(scene, actor, now)
  drive = Drive.all.first_where(it => it.floor == scene.revolve.rims.floor_at(spot.radius))
  turns = drive.map(it => scene.revolve.turns(it).cues) else []
  stop = turns.first_where(it => it.end() > start)?.end() else (start + 5 * second)
  next_move = scene.actors[actor].moves.cues.first_where(it => it.start > start)?.start else stop
  length = max(min(stop, next_move) - start, shortest_cue)
  :move(actor, scene.actors[actor].moves.add(Cue { start, length, what: Move { frame: :stage } }))
}

fn next_standing(scene: Scene, position: Size, now: Tick) -> (Tick, Spot) {
  actor = scene.actors[position]
  start = first_free(actor.moves, now)
  (start, Route(scene.revolve, actor.opening, actor.moves).spot_at(start))
}

fn first_free<T>(cues: Schedule<T>, now: Tick) -> Tick {
  var tick = schedule.nearest_tenth(now)
  for cue in cues.cues {
    if cue.start <= tick < cue.end() { tick = cue.end() }
  }

  tick
}

fn unused_name(stem: Str, taken: [Text]) -> Text {
  var number = 1
  while taken.has("{stem} {number}") { number += 1 }
  "{stem} {number}"
}

// A place on the disk or the ring that has room round it, and is near the front if possible.
fn clear_spot(scene: Scene, now: Tick) -> Spot {
  revolve = scene.revolve
  taken = scene.scenery.map(it => revolve.carried(it.spot, 0, now))
    + scene.actors.map(it => Route(revolve, it.opening, it.moves).spot_at(now))
  var best = Spot.at(0, 0), most_room = -1.0
  for radius in [revolve.rims.disk * 2 / 3, (revolve.rims.disk + revolve.rims.ring) / 2] {
    for degrees in [0, 45, -45, 90, -90, 135, -135, 180] {
      spot = Spot.at(radius, degrees)
      var room = 1.4
      for other in taken { room = min(room, (other.vector() - spot.vector()).length()) }
      if room > most_room { (best, most_room) = (spot, room) }
    }
  }

  revolve.carried(best, now, 0)
}
