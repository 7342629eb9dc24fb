// Contacts, found by asking where everyone is at each tick in turn. It shares no code with
// contacts.stet or tracks.stet, and must be kept apart from them.
import ../testing/builders { actor, contacts_in, piece, staged, steady, turning, walk }
import ../testing/drawn { DrawnScene }
import ./bodies_model { overlaps_actor, overlaps_piece }
import ./contacts { Contact, Pair, Party, Spell }
import ./route { Route }
import ./scene { Actor, Scene }
import ./scenery { Piece }
import ./schedule { Tick, last_tick }
import ./spot { Spot }

fn is_ticked_at(actor: Actor, tick: Tick) -> Bool {
  (tick == 0 and actor.means_contact)
    or actor.moves.cues.any(
      it => it.what.mark is not none and it.what.means_contact and it.start + it.length == tick
    )
}

// It looks from the opening until `last`, by when all has to be still.
pub fn modeled(scene: Scene, last: Tick) -> List<Contact> {
  routes = scene.actors.map(it => Route(scene.revolve, it.opening, it.moves))
  parties = List.filled_by(routes.size, i => Party.actor(i))
    + List.filled_by(scene.scenery.size, i => Party.piece(i))
  var found = List<Contact>(), open = Map<Pair, Size>()
  for tick in 0..=last {
    spots = routes.map(it => it.spot_at(tick))
    seen = scene.scenery.map(it => scene.revolve.carried(it.spot, 0, tick))
    for actor, spot in spots {
      for other in parties[actor + 1..] {
        pair = Pair { actor, other }
        overlaps = match other {
          :actor(i) => overlaps_actor(spot, spots[i])
          :piece(i) => overlaps_piece(spot, scene.scenery[i], seen[i])
        }

        if not overlaps {
          if open.swap_remove(pair) is some(row) { found[row].spell.end = tick }
          continue
        }

        row = copy open.get_or_insert(pair, found.size)
        if row == found.size {
          found.push(Contact { pair, spell: Spell { start: tick, end: none }, is_meant: false })
        }

        is_ticked = is_ticked_at(scene.actors[actor], tick)
        found[row].is_meant = found[row].is_meant or match other {
          :actor(i) => is_ticked or is_ticked_at(scene.actors[i], tick)
          :piece(i) => is_ticked and scene.scenery[i].kind == :bench
        }
      }
    }
  }

  found
}

test "the contacts are the model's, in its order, in drawn scenes" (drawn: DrawnScene) {
  expect contacts_in(drawn.scene()) == modeled(drawn.scene(), 1900)
}

test "the contacts are the model's over ten minutes, up to the very last tick" {
  set_time_limit(120s)
  moves = [walk(0, 599, :stage, Spot.at(3900, 10)), walk(599, 600, :stage, Spot.at(5510, 0))]
  scene = staged(
    [actor("Ann", 4000, 0, moves), actor("Bob", 6000, 0)],
    scenery: [Piece("Gate", :doorway, Spot.at(4100, 90))],
    revolve: turning(ring: [steady(0, 300, 3600), steady(300, 590, -3000)]),
  )
  found = contacts_in(scene)
  expect found == modeled(scene, last_tick)
  expect found.size > 30 and found.last()?.spell == Spell { start: last_tick, end: none }
}
