// Finds who runs into what, and which of those contacts are meant.
import ./blocking { Blocking }
import ./bodies { Body, actors_touch, against, notch_at }
import ./revolve { Floor, Revolve }
import ./route { Move, Route }
import ./scene { Actor }
import ./scenery { Piece }
import ./schedule { Cue, Tick, last_tick }
import ./spot { Vector }
import ./tracks { Angles, Track, Trail }

pub type Party = actor(Size) | piece(Size)

// If both are actors, `actor` is the earlier in the cast.
pub data Pair { actor: Size, other: Party }

pub fn Pair.has(self, party: Party) -> Bool { party == :actor(@actor) or party == @other }

// Who or what this actor is paired with.
pub fn Pair.opposite(self, actor: Size) -> Party {
  if @actor == actor { @other } else { :actor(@actor) }
}

// `end` is their first tick apart, or none if they never part.
pub data Spell { start: Tick, end: Tick? } where start < (end else (last_tick + 1))

pub fn Spell.is_under_way(self, tick: Int) -> Bool { @start <= tick < @stop() }

fn Spell.stop(self) -> Int { @end else (last_tick + 1) }

// One that isn't meant is a collision.
pub data Contact { pair: Pair, spell: Spell, is_meant: Bool }

// Whether it's one of the collisions that this move's settings name.
pub fn Contact.spoils(self, actor: Size, move: Cue<Move>) -> Bool {
  claim result
    == (not @is_meant
      and (@pair.actor == actor or @pair.other == :actor(actor))
      and any tick in move.start..=move.end() { @spell.is_under_way(tick) })

  not @is_meant
    and @pair.has(:actor(actor))
    and @spell.start <= move.end()
    and move.start < @spell.stop()
}

// Everyone and everything that's in one of these at this tick.
pub fn parties_at(contacts: [Contact], tick: Tick) -> Set<Party> {
  under_way = contacts.filter(it => it.spell.is_under_way(tick))
  Set.of(under_way.flat_map(it => [Party.actor(it.pair.actor), it.pair.other]))
}

// Every contact, in order of time, then of the cast, and then with actors before scenery.
pub fn find(revolve: Revolve, cast: [Blocking], scenery: [Piece]) -> List<Contact> {
  require every blocking in cast { blocking.route.revolve == revolve }
  claim are_contacts(result, staging_of(cast, scenery))

  survey = Survey(revolve, cast, scenery)
  var found = List<Contact>()
  pairs = survey.pairs()
  for done, pair in pairs {
    invariant every i in 0..done { misses_none(found, survey.staging(), pairs[i]) }
    invariant every it in found { is_contact(it, survey.staging()) }
    invariant every it in found { done == pairs.size or is_listed_before(it.pair, pairs[done]) }
    invariant every j, later in found {
      every i in 0..j {
        is_listed_before(found[i].pair, later.pair)
          or (found[i].pair == later.pair and found[i].spell.start < later.spell.start)
      }
    }

    found.append(survey.between(pair))
  }

  prove every pair: Pair { misses_none(found, survey.staging(), pair) }
  found.sorted_by(it => it.spell.start)
}

// Where everyone and everything is, at every tick.
pub type Survey {
  actors: List<Actor>,
  routes: List<Route>,
  scenery: List<Piece>,
  angles: Angles,
  notches: List<Track>,
  trails: List<List<Trail>>,
}
  claim @routes.size == @actors.size and @trails.size == @actors.size
  claim are_notches(@notches, @angles.revolve)
  claim every i, route in @routes {
    route.revolve == @angles.revolve and are_trails(@trails[i], route)
  }

pub spec fn Survey.staging(self) -> Staging {
  Staging { actors: @actors, routes: @routes, scenery: @scenery }
}

pub fn Survey.new(revolve: Revolve, cast: [Blocking], scenery: [Piece]) -> Survey {
  require every blocking in cast { blocking.route.revolve == revolve }
  claim identical(result.staging(), staging_of(cast, scenery))

  angles = Angles(revolve)
  notches = Floor.all.map(floor => tracks.notches(angles, floor))
  Survey {
    actors: cast.map(it => it.actor),
    routes: cast.map(it => it.route),
    scenery,
    trails: cast.map(it => trails_of(it.route, angles, notches)),
    angles,
    notches,
  }
}

// There's one for each floor.
fn trails_of(route: Route, angles: Angles, notches: [Track]) -> List<Trail> {
  proved require route.revolve == angles.revolve and are_notches(notches, angles.revolve)
  claim are_trails(result, route)

  places = tracks.places(angles, route)
  notches.map(notch => Trail(places, notch))
}

// Puts in an actor whose moves have changed, which saves following everyone else again.
pub fn Survey.recast(edit self, position: Size, actor: Actor, route: Route) {
  require position < @actors.size, route.revolve == @routes[position].revolve
  claim identical(@staging(), (old @staging()).recast(position, actor, route))

  @actors[position] = actor
  @routes[position] = route
  @trails[position] = trails_of(route, @angles, @notches)
}

pub fn Survey.pairs(self) -> List<Pair> {
  claim every pair: Pair { result.has(pair) == @staging().has(pair) }
  claim every j, later in result {
    every i in 0..j { is_listed_before(result[i], later) }
  }

  var found = List<Pair>()
  for actor in 0..@actors.size {
    for later in actor + 1..@actors.size {
      invariant are_pairs_before(found, @staging(), Pair { actor, other: :actor(later) })

      found.push(Pair { actor, other: :actor(later) })
    }

    for piece in 0..@scenery.size {
      invariant are_pairs_before(found, @staging(), Pair { actor, other: :piece(piece) })

      found.push(Pair { actor, other: :piece(piece) })
    }
  }

  found
}

pub fn Survey.between(self, pair: Pair) -> List<Contact> {
  proved require @staging().has(pair)
  claim are_contacts_of(result, @staging(), pair)

  moments = @meant_moments(pair)
  @spells(pair)
    .map(spell => Contact { pair, spell, is_meant: moments.any(it => spell.is_under_way(it)) })
}

fn Survey.spells(self, pair: Pair) -> List<Spell> {
  proved require @staging().has(pair)
  claim every spell in result { is_whole(spell, @staging(), pair) }
  claim every tick: Tick {
    if is_touching(@staging(), pair, tick) {
      any spell in result { spell.is_under_way(tick) }
    }
  }

  claim every j, later in result {
    every i in 0..j { result[i].start < later.start }
  }

  match pair.other {
    :actor(i) => {
      places = @trails[pair.actor][Int(Floor.stage)].marks
      others = @trails[i][Int(Floor.stage)].marks
      last = max(places.last_change(), others.last_change())
      prove every tick: Tick {
        is_touching(@staging(), pair, tick)
          == actors_touch(places.at(min(tick, last)), others.at(min(tick, last)))
      }

      spells(last, tick => actors_touch(places.at(tick), others.at(tick)), tick => tick + 1)
    }
    :piece(i) => {
      body = Body(@scenery[i])
      floor = @angles.revolve.rims.floor_at(@scenery[i].spot.radius)
      trail = @trails[pair.actor][Int(floor)]
      prove every tick: Tick {
        is_touching(@staging(), pair, tick)
          == body.touches(trail.marks.at(min(tick, trail.marks.last_change())))
      }

      spells(
        trail.marks.last_change(),
        tick => body.touches(trail.marks.at(tick)),
        tick => trail.next_chance(body.bounds, tick),
      )
    }
  }
}

// Nothing changes after `last`. From a tick that's apart, they stay so until `next_chance`.
fn spells(last: Tick, touches: fn(Tick) -> Bool, next_chance: fn(Tick) -> Int) -> List<Spell> {
  proved require every tick in 0..=last {
    next_chance(tick) > tick
      and every later in tick + 1..min(next_chance(tick), last + 1) { not touches(later) }
  }

  claim every it in result {
    it.start <= last
      and (it.end else last) <= last
      and (every tick in it.start..min(it.stop(), last + 1) { touches(tick) })
      and (it.start == 0 or not touches(it.start - 1))
      and if it.end is some(end) { not touches(end) }
  }

  claim every tick in 0..=last {
    if touches(tick) {
      any it in result { it.is_under_way(tick) }
    }
  }

  claim every j, later in result {
    every i in 0..j { result[i].start < later.start }
  }

  var found = List<Spell>()
  var tick = 0
  while tick <= last {
    invariant tick >= 0 and (tick == 0 or tick > last or not touches(tick))
    invariant every it in found { it.start < tick }
    invariant every it in found {
      it.start <= last
        and (it.end else last) <= last
        and (every at in it.start..min(it.stop(), last + 1) { touches(at) })
        and (it.start == 0 or not touches(it.start - 1))
        and if it.end is some(end) { not touches(end) }
    }

    spec since = tick
    while tick <= last and not touches(tick) {
      invariant since <= tick and every at in since..min(tick, last + 1) { not touches(at) }

      tick = next_chance(tick)
    }

    if tick > last { break }
    start = tick
    while tick <= last and touches(tick) {
      invariant start <= tick <= last + 1 and every at in start..tick { touches(at) }

      tick += 1
    }

    found.push(Spell { start, end: if tick > last { none } else { tick } })
  }

  found
}

// A contact of this pair is meant if it's under way at any of these ticks.
fn Survey.meant_moments(self, pair: Pair) -> List<Tick> {
  proved require @staging().has(pair)
  claim every tick: Tick { result.has(tick) == is_meant_at(@staging(), pair, tick) }

  own = ticked_moments(@actors[pair.actor])
  match pair.other {
    :actor(i) => own + ticked_moments(@actors[i])
    :piece(i) => if @scenery[i].kind == :bench { own } else { [] }
  }
}

fn ticked_moments(actor: Actor) -> List<Tick> {
  claim every tick: Tick { result.has(tick) == is_ticked_at(actor, tick) }

  var moments: List<Tick> = if actor.means_contact { [0] } else { [] }
  for cue in actor.moves.cues {
    if cue.what.means_contact and cue.what.mark is not none { moments.push(cue.end()) }
  }

  moments
}

// All that decides who touches what. There's a route for each actor.
pub spec data Staging { actors: [Actor], routes: [Route], scenery: [Piece] }

pub spec fn staging_of(cast: [Blocking], scenery: [Piece]) -> Staging {
  Staging { actors: cast.map(it => it.actor), routes: cast.map(it => it.route), scenery }
}

pub spec fn Staging.recast(self, position: Size, actor: Actor, route: Route) -> Staging {
  if position >= @actors.size or position >= @routes.size { return self }
  Staging {
    actors: @actors.with_item_at(position, actor),
    routes: @routes.with_item_at(position, route),
    scenery: @scenery,
  }
}

pub spec fn Staging.has(self, pair: Pair) -> Bool {
  @routes.size == @actors.size and pair.actor < @actors.size and match pair.other {
    :actor(i) => pair.actor < i < @actors.size
    :piece(i) => i < @scenery.size
  }
}

// No overlap is missed at any tick, each entry is one whole contact with the right verdict, and
// they're in the sheet's order, so none is there twice.
pub spec fn are_contacts(found: [Contact], staging: Staging) -> Bool {
  (every pair: Pair { misses_none(found, staging, pair) })
    and (every it in found { is_contact(it, staging) })
    and every j, later in found {
      every i in 0..j {
        found[i].spell.start < later.spell.start
          or (found[i].spell.start == later.spell.start
            and is_listed_before(found[i].pair, later.pair))
      }
    }
}

pub spec fn are_contacts_of(found: [Contact], staging: Staging, pair: Pair) -> Bool {
  misses_none(found, staging, pair)
    and (every it in found { it.pair == pair and is_contact(it, staging) })
    and every j, later in found {
      every i in 0..j { found[i].spell.start < later.spell.start }
    }
}

spec fn misses_none(found: [Contact], staging: Staging, pair: Pair) -> Bool {
  every tick: Tick {
    if is_touching(staging, pair, tick) {
      any it in found { it.pair == pair and it.spell.is_under_way(tick) }
    }
  }
}

spec fn is_contact(it: Contact, staging: Staging) -> Bool {
  is_whole(it.spell, staging, it.pair)
    and it.is_meant == any tick: Tick {
      it.spell.is_under_way(tick) and is_meant_at(staging, it.pair, tick)
    }
}

spec fn is_whole(spell: Spell, staging: Staging, pair: Pair) -> Bool {
  (every tick in spell.start..spell.stop() { is_touching(staging, pair, tick) })
    and not is_touching(staging, pair, spell.start - 1)
    and not is_touching(staging, pair, spell.stop())
}

spec fn is_touching(staging: Staging, pair: Pair, tick: Int) -> Bool {
  opaque

  if not (0 <= tick <= last_tick and staging.has(pair)) { return false }
  route = staging.routes[pair.actor]
  match pair.other {
    :actor(i) =>
      actors_touch(mark_on(route, :stage, tick), mark_on(staging.routes[i], :stage, tick))
    :piece(i) => {
      piece = staging.scenery[i]
      Body(piece).touches(mark_on(route, route.revolve.rims.floor_at(piece.spot.radius), tick))
    }
  }
}

// Where the actor is, to someone who's standing on this floor.
spec fn mark_on(route: Route, floor: Floor, tick: Tick) -> Vector {
  against(route.spot_at(tick).vector(), notch_at(route.revolve.angle(floor, tick)))
}

spec fn is_meant_at(staging: Staging, pair: Pair, tick: Tick) -> Bool {
  staging.has(pair) and match pair.other {
    :actor(i) =>
      is_ticked_at(staging.actors[pair.actor], tick) or is_ticked_at(staging.actors[i], tick)
    :piece(i) =>
      staging.scenery[i].kind == :bench and is_ticked_at(staging.actors[pair.actor], tick)
  }
}

spec fn is_ticked_at(actor: Actor, tick: Tick) -> Bool {
  (tick == 0 and actor.means_contact) or any cue in actor.moves.cues {
    cue.what.mark is not none and cue.what.means_contact and cue.end() == tick
  }
}

spec fn is_listed_before(first: Pair, second: Pair) -> Bool {
  if first.actor != second.actor { return first.actor < second.actor }
  match (first.other, second.other) {
    (:actor(i), :actor(j)) | (:piece(i), :piece(j)) => i < j
    (:actor(_), :piece(_)) => true
    (:piece(_), :actor(_)) => false
  }
}

spec fn are_pairs_before(found: [Pair], staging: Staging, next: Pair) -> Bool {
  (every pair: Pair {
    found.has(pair) == (staging.has(pair) and is_listed_before(pair, next))
  })
    and every j, later in found {
      every i in 0..j { is_listed_before(found[i], later) }
    }
}

spec fn are_notches(notches: [Track], revolve: Revolve) -> Bool {
  notches.size == 3 and every floor: Floor {
    every tick: Tick {
      identical(notches[Int(floor)].at(tick), notch_at(revolve.angle(floor, tick)))
    }
  }
}

spec fn are_trails(trails: [Trail], route: Route) -> Bool {
  trails.size == 3 and every floor: Floor {
    every tick: Tick {
      identical(trails[Int(floor)].marks.at(tick), mark_on(route, floor, tick))
    }
  }
}

// One pair's own list is just their part of the whole.
pub proof fn lists_agree(whole: [Contact], own: [Contact], staging: Staging, pair: Pair) {
  require are_contacts(whole, staging), are_contacts_of(own, staging, pair)
  claim identical(whole.filter(it => it.pair == pair), own)

  part = whole.filter(it => it.pair == pair)
  prove are_contacts_of(part, staging, pair)
  prove every it in part { own.has(it) } by { is_listed(it, own, staging) }
  prove every it in own { part.has(it) } by { is_listed(it, part, staging) }

  // They have the same contacts, and both are in order of time.
  same_members_sorted(part, own, (a, b) => a.spell.start < b.spell.start)
}

proof fn is_listed(contact: Contact, found: [Contact], staging: Staging) {
  require is_contact(contact, staging), are_contacts_of(found, staging, contact.pair)
  claim found.has(contact)

  prove is_touching(staging, contact.pair, contact.spell.start)
}
