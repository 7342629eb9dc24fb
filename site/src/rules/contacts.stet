// Finds who runs into what, and which of those contacts are meant.
import ./blocking { Blocking }
import ./bodies { Body, actors_touch, notch_at }
import ./revolve { Floor, Revolve }
import ./route { Move, Route }
import ./scene { Actor }
import ./scenery { Piece }
import ./schedule { Cue, Tick, last_tick }
import ./tracks { Angles, Track, Trail }

pub type Party = actor(Size) | piece(Size)

// If both are actors, `actor` is the earlier in the cast.
pub data Pair { actor: Size, other: Party }

pub fn Pair.has(self, party: Party) -> Bool { party == :actor(@actor) or party == @other }

// Who or what this actor is paired with.
pub fn Pair.opposite(self, actor: Size) -> Party {
  if @actor == actor { @other } else { :actor(@actor) }
}

// `end` is their first tick apart, or none if they never part.
pub data Spell { start: Tick, end: Tick? } where start < (end else (last_tick + 1))

pub fn Spell.is_under_way(self, tick: Int) -> Bool { @start <= tick < @stop() }

fn Spell.stop(self) -> Int { @end else (last_tick + 1) }

// One that isn't meant is a collision.
pub data Contact { pair: Pair, spell: Spell, is_meant: Bool }

// Whether it's one of the collisions that this move's settings name.
pub fn Contact.spoils(self, actor: Size, move: Cue<Move>) -> Bool {
  claim result
    == (not @is_meant
      and (@pair.actor == actor or @pair.other == :actor(actor))
      and any tick in move.start..=move.end() { @spell.is_under_way(tick) })

  not @is_meant
    and @pair.has(:actor(actor))
    and @spell.start <= move.end()
    and move.start < @spell.stop()
}

// Everyone and everything that's in one of these at this tick.
pub fn parties_at(contacts: [Contact], tick: Tick) -> Set<Party> {
  under_way = contacts.filter(it => it.spell.is_under_way(tick))
  Set.of(under_way.flat_map(it => [Party.actor(it.pair.actor), it.pair.other]))
}

// Every contact, in order of time, then of the cast, and then with actors before scenery.
pub fn find(revolve: Revolve, cast: [Blocking], scenery: [Piece]) -> List<Contact> {
  require every blocking in cast { blocking.route.revolve == revolve }

  survey = Survey(revolve, cast, scenery)
  var found = List<Contact>()
  for pair in survey.pairs() { found.append(survey.between(pair)) }
  found.sorted_by(it => it.spell.start)
}

// Where everyone and everything is, at every tick.
pub type Survey {
  actors: List<Actor>,
  routes: List<Route>,
  scenery: List<Piece>,
  angles: Angles,
  notches: List<Track>,
  trails: List<List<Trail>>,
}

pub fn Survey.new(revolve: Revolve, cast: [Blocking], scenery: [Piece]) -> Survey {
  angles = Angles(revolve)
  notches = Floor.all.map(floor => tracks.notches(angles, floor))
  Survey {
    actors: cast.map(it => it.actor),
    routes: cast.map(it => it.route),
    scenery,
    trails: cast.map(it => trails_of(it.route, angles, notches)),
    angles,
    notches,
  }
}

// There's one for each floor.
fn trails_of(route: Route, angles: Angles, notches: [Track]) -> List<Trail> {
  places = tracks.places(angles, route)
  notches.map(notch => Trail(places, notch))
}

// Puts in an actor whose moves have changed, which saves following everyone else again.
pub fn Survey.recast(edit self, position: Size, actor: Actor, route: Route) {
  @actors[position] = actor
  @routes[position] = route
  @trails[position] = trails_of(route, @angles, @notches)
}

pub fn Survey.pairs(self) -> List<Pair> {
  var found = List<Pair>()
  for actor in 0..@actors.size {
    for later in actor + 1..@actors.size { found.push(Pair { actor, other: :actor(later) }) }
    for piece in 0..@scenery.size { found.push(Pair { actor, other: :piece(piece) }) }
  }

  found
}

pub fn Survey.between(self, pair: Pair) -> List<Contact> {
  moments = @meant_moments(pair)
  @spells(pair)
    .map(spell => Contact { pair, spell, is_meant: moments.any(it => spell.is_under_way(it)) })
}

fn Survey.spells(self, pair: Pair) -> List<Spell> {
  match pair.other {
    :actor(i) => {
      places = @trails[pair.actor][Int(Floor.stage)].marks
      others = @trails[i][Int(Floor.stage)].marks
      last = max(places.last_change(), others.last_change())
      spells(last, tick => actors_touch(places.at(tick), others.at(tick)), tick => tick + 1)
    }
    :piece(i) => {
      body = Body(@scenery[i])
      floor = @angles.revolve.rims.floor_at(@scenery[i].spot.radius)
      trail = @trails[pair.actor][Int(floor)]
      spells(
        trail.marks.last_change(),
        tick => body.touches(trail.marks.at(tick)),
        tick => trail.next_chance(body.bounds, tick),
      )
    }
  }
}

// Nothing changes after `last`. From a tick that's apart, they stay so until `next_chance`.
fn spells(last: Tick, is_touching: fn(Tick) -> Bool, next_chance: fn(Tick) -> Int) -> List<Spell> {
  var found = List<Spell>()
  var tick = 0
  while tick <= last {
    while tick <= last and not is_touching(tick) { tick = next_chance(tick) }
    if tick > last { break }
    start = tick
    while tick <= last and is_touching(tick) { tick += 1 }
    found.push(Spell { start, end: if tick > last { none } else { tick } })
  }

  found
}

// A contact of this pair is meant if it's under way at any of these ticks.
fn Survey.meant_moments(self, pair: Pair) -> List<Tick> {
  own = ticked_moments(@actors[pair.actor])
  match pair.other {
    :actor(i) => own + ticked_moments(@actors[i])
    :piece(i) => if @scenery[i].kind == :bench { own } else { [] }
  }
}

fn ticked_moments(actor: Actor) -> List<Tick> {
  var moments: List<Tick> = if actor.means_contact { [0] } else { [] }
  for cue in actor.moves.cues {
    if cue.what.means_contact and cue.what.mark is not none { moments.push(cue.end()) }
  }

  moments
}
