// The words that the claims about contacts use, and their lemmas. None of this runs, and it must be
// kept apart from the code that it checks.
part of contacts

// All that decides who touches what. There's a route for each actor.
pub spec data Staging { actors: [Actor], routes: [Route], scenery: [Piece] }

pub spec fn staging_of(cast: [Blocking], scenery: [Piece]) -> Staging {
  Staging { actors: cast.map(it => it.actor), routes: cast.map(it => it.route), scenery }
}

pub spec fn Staging.recast(self, position: Size, actor: Actor, route: Route) -> Staging {
  if position >= @actors.size or position >= @routes.size { return self }
  Staging {
    actors: @actors.with_item_at(position, actor),
    routes: @routes.with_item_at(position, route),
    scenery: @scenery,
  }
}

pub spec fn Staging.has(self, pair: Pair) -> Bool {
  @routes.size == @actors.size and pair.actor < @actors.size and match pair.other {
    :actor(i) => pair.actor < i < @actors.size
    :piece(i) => i < @scenery.size
  }
}

// No overlap is missed at any tick, each entry is one whole contact with the right verdict, and
// they're in the sheet's order, so none is there twice.
pub spec fn are_contacts(found: [Contact], staging: Staging) -> Bool {
  (every pair: Pair { misses_none(found, staging, pair) })
    and (every it in found { is_contact(it, staging) })
    and every j, later in found {
      every i in 0..j {
        found[i].spell.start < later.spell.start
          or (found[i].spell.start == later.spell.start
            and is_listed_before(found[i].pair, later.pair))
      }
    }
}

pub spec fn are_contacts_of(found: [Contact], staging: Staging, pair: Pair) -> Bool {
  misses_none(found, staging, pair)
    and (every it in found { it.pair == pair and is_contact(it, staging) })
    and every j, later in found {
      every i in 0..j { found[i].spell.start < later.spell.start }
    }
}

spec fn misses_none(found: [Contact], staging: Staging, pair: Pair) -> Bool {
  every tick: Tick {
    if is_touching(staging, pair, tick) {
      any it in found { it.pair == pair and it.spell.is_under_way(tick) }
    }
  }
}

spec fn is_contact(it: Contact, staging: Staging) -> Bool {
  is_whole(it.spell, staging, it.pair)
    and it.is_meant == any tick: Tick {
      it.spell.is_under_way(tick) and is_meant_at(staging, it.pair, tick)
    }
}

spec fn is_whole(spell: Spell, staging: Staging, pair: Pair) -> Bool {
  (every tick in spell.start..spell.stop() { is_touching(staging, pair, tick) })
    and not is_touching(staging, pair, spell.start - 1)
    and not is_touching(staging, pair, spell.stop())
}

spec fn is_touching(staging: Staging, pair: Pair, tick: Int) -> Bool {
  opaque

  if not (0 <= tick <= last_tick and staging.has(pair)) { return false }
  route = staging.routes[pair.actor]
  match pair.other {
    :actor(i) =>
      actors_touch(mark_on(route, :stage, tick), mark_on(staging.routes[i], :stage, tick))
    :piece(i) => {
      piece = staging.scenery[i]
      Body(piece).touches(mark_on(route, route.revolve.rims.floor_at(piece.spot.radius), tick))
    }
  }
}

// Where the actor is, to someone who's standing on this floor.
spec fn mark_on(route: Route, floor: Floor, tick: Tick) -> Vector {
  against(route.spot_at(tick).vector(), notch_at(route.revolve.angle(floor, tick)))
}

spec fn is_meant_at(staging: Staging, pair: Pair, tick: Tick) -> Bool {
  staging.has(pair) and match pair.other {
    :actor(i) =>
      is_ticked_at(staging.actors[pair.actor], tick) or is_ticked_at(staging.actors[i], tick)
    :piece(i) =>
      staging.scenery[i].kind == :bench and is_ticked_at(staging.actors[pair.actor], tick)
  }
}

spec fn is_ticked_at(actor: Actor, tick: Tick) -> Bool {
  (tick == 0 and actor.means_contact) or any cue in actor.moves.cues {
    cue.what.mark is not none and cue.what.means_contact and cue.end() == tick
  }
}

spec fn is_listed_before(first: Pair, second: Pair) -> Bool {
  if first.actor != second.actor { return first.actor < second.actor }
  match (first.other, second.other) {
    (:actor(i), :actor(j)) | (:piece(i), :piece(j)) => i < j
    (:actor(_), :piece(_)) => true
    (:piece(_), :actor(_)) => false
  }
}

spec fn are_pairs_before(found: [Pair], staging: Staging, next: Pair) -> Bool {
  (every pair: Pair {
    found.has(pair) == (staging.has(pair) and is_listed_before(pair, next))
  })
    and every j, later in found {
      every i in 0..j { is_listed_before(found[i], later) }
    }
}

spec fn are_notches(notches: [Track], revolve: Revolve) -> Bool {
  notches.size == 3 and every floor: Floor {
    every tick: Tick {
      identical(notches[Int(floor)].at(tick), notch_at(revolve.angle(floor, tick)))
    }
  }
}

spec fn are_trails(trails: [Trail], route: Route) -> Bool {
  trails.size == 3 and every floor: Floor {
    every tick: Tick {
      identical(trails[Int(floor)].marks.at(tick), mark_on(route, floor, tick))
    }
  }
}

// One pair's own list is just their part of the whole.
pub proof fn lists_agree(whole: [Contact], own: [Contact], staging: Staging, pair: Pair) {
  require are_contacts(whole, staging), are_contacts_of(own, staging, pair)
  claim identical(whole.filter(it => it.pair == pair), own)

  part = whole.filter(it => it.pair == pair)
  prove are_contacts_of(part, staging, pair)
  prove every it in part { own.has(it) } by { is_listed(it, own, staging) }

  // It goes the other way for the same reason.
  prove every it in own { part.has(it) } by { is_listed(it, part, staging) }

  // They have the same contacts, and both are in order of time.
  same_members_sorted(part, own, (a, b) => a.spell.start < b.spell.start)
}

proof fn is_listed(contact: Contact, found: [Contact], staging: Staging) {
  require is_contact(contact, staging), are_contacts_of(found, staging, contact.pair)
  claim found.has(contact)

  prove is_touching(staging, contact.pair, contact.spell.start)
}
