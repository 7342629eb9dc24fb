// What a contact is, and the list of them all: who runs into what, and whether it's meant.
import ./blocking { Blocking }
import ./bodies { Body, actors_touch, against, notch_at }
import ./revolve { Floor, Revolve }
import ./route { Move, Route }
import ./scene { Actor }
import ./scenery { Piece }
import ./schedule { Cue, Tick, last_tick }
import ./spot { Vector }
import ./tracks { Angles, Track, Trail }

part contacts/survey, contacts/spells, contacts/specification

pub type Party = actor(Size) | piece(Size)

// If both are actors, `actor` is the earlier in the cast.
pub data Pair { actor: Size, other: Party }

pub fn Pair.has(self, party: Party) -> Bool { party == :actor(@actor) or party == @other }

// Who or what this actor is paired with.
pub fn Pair.opposite(self, actor: Size) -> Party {
  if @actor == actor { @other } else { :actor(@actor) }
}

// `end` is their first tick apart, or none if they never part.
pub data Spell { start: Tick, end: Tick? } where start < (end else (last_tick + 1))

pub fn Spell.is_under_way(self, tick: Int) -> Bool { @start <= tick < @stop() }

fn Spell.stop(self) -> Int { @end else (last_tick + 1) }

// One that isn't meant is a collision.
pub data Contact { pair: Pair, spell: Spell, is_meant: Bool }

// Whether it's one of the collisions that this move's settings name.
pub fn Contact.spoils(self, actor: Size, move: Cue<Move>) -> Bool {
  claim result
    == (not @is_meant
      and (@pair.actor == actor or @pair.other == :actor(actor))
      and any tick in move.start..=move.end() { @spell.is_under_way(tick) })

  not @is_meant
    and @pair.has(:actor(actor))
    and @spell.start <= move.end()
    and move.start < @spell.stop()
}

// Everyone and everything that's in one of these at this tick.
pub fn parties_at(contacts: [Contact], tick: Tick) -> Set<Party> {
  under_way = contacts.filter(it => it.spell.is_under_way(tick))
  Set.of(under_way.flat_map(it => [Party.actor(it.pair.actor), it.pair.other]))
}

// Every contact, in order of time, then of the cast, and then with actors before scenery.
pub fn find(revolve: Revolve, cast: [Blocking], scenery: [Piece]) -> List<Contact> {
  require every blocking in cast { blocking.route.revolve == revolve }
  claim are_contacts(result, staging_of(cast, scenery))

  survey = Survey(revolve, cast, scenery)
  var found = List<Contact>()
  pairs = survey.pairs()
  for done, pair in pairs {
    invariant every i in 0..done { misses_none(found, survey.staging(), pairs[i]) }
    invariant every it in found { is_contact(it, survey.staging()) }
    invariant every it in found { done == pairs.size or is_listed_before(it.pair, pairs[done]) }
    invariant every j, later in found {
      every i in 0..j {
        is_listed_before(found[i].pair, later.pair)
          or (found[i].pair == later.pair and found[i].spell.start < later.spell.start)
      }
    }

    found.append(survey.between(pair))
  }

  prove every pair: Pair { misses_none(found, survey.staging(), pair) }
  found.sorted_by(it => it.spell.start)
}
