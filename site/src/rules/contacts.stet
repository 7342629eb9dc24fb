// Finds who runs into what, and which of those contacts are meant.
import ./blocking { Blocking }
import ./bodies { Body, actors_touch, notch_at }
import ./revolve { Floor, Revolve }
import ./route { Move, Route }
import ./scene { Actor }
import ./scenery { Piece }
import ./schedule { Cue, Tick, last_tick }
import ./tracks { Angles, Track }

pub type Party = actor(Size) | piece(Size)

// If both are actors, `actor` is the earlier in the cast.
pub data Pair { actor: Size, other: Party }

pub fn Pair.has(self, party: Party) -> Bool { party == :actor(@actor) or party == @other }

// Who or what this actor is paired with.
pub fn Pair.opposite(self, actor: Size) -> Party {
  if @actor == actor { @other } else { :actor(@actor) }
}

// `end` is their first tick apart, or none if they never part.
pub data Spell { start: Tick, end: Tick? } where start < (end else (last_tick + 1))

pub fn Spell.is_under_way(self, tick: Int) -> Bool { @start <= tick < @stop() }

fn Spell.stop(self) -> Int { @end else (last_tick + 1) }

// One that isn't meant is a collision.
pub data Contact { pair: Pair, spell: Spell, is_meant: Bool }

// Whether it's one of the collisions that this move's settings name.
pub fn Contact.spoils(self, actor: Size, move: Cue<Move>) -> Bool {
  claim result
    == (not @is_meant
      and (@pair.actor == actor or @pair.other == :actor(actor))
      and any tick in move.start..=move.end() { @spell.is_under_way(tick) })

  not @is_meant
    and @pair.has(:actor(actor))
    and @spell.start <= move.end()
    and move.start < @spell.stop()
}

// Every contact, in order of time, then of the cast, and then with actors before scenery.
pub fn find(revolve: Revolve, cast: [Blocking], scenery: [Piece]) -> List<Contact> {
  require every blocking in cast { blocking.route.revolve == revolve }

  survey = Survey(revolve, cast, scenery)
  var found = List<Contact>()
  for pair in survey.pairs() { found.append(survey.between(pair)) }
  found.sorted_by(it => it.spell.start)
}

// Where everyone and everything is, at every tick.
pub type Survey {
  actors: List<Actor>,
  routes: List<Route>,
  scenery: List<Piece>,
  angles: Angles,
  notches: List<Track>,
  places: List<Track>,
}

pub fn Survey.new(revolve: Revolve, cast: [Blocking], scenery: [Piece]) -> Survey {
  angles = Angles(revolve)
  Survey {
    actors: cast.map(it => it.actor),
    routes: cast.map(it => it.route),
    scenery,
    notches: Floor.all.map(floor => tracks.notches(angles, floor)),
    places: cast.map(it => tracks.places(angles, it.route)),
    angles,
  }
}

// Puts in an actor whose moves have changed, which saves following everyone else again.
pub fn Survey.recast(edit self, position: Size, actor: Actor, route: Route) {
  @actors[position] = actor
  @routes[position] = route
  @places[position] = tracks.places(@angles, route)
}

pub fn Survey.pairs(self) -> List<Pair> {
  var found = List<Pair>()
  for actor in 0..@actors.size {
    for later in actor + 1..@actors.size { found.push(Pair { actor, other: :actor(later) }) }
    for piece in 0..@scenery.size { found.push(Pair { actor, other: :piece(piece) }) }
  }

  found
}

pub fn Survey.between(self, pair: Pair) -> List<Contact> {
  moments = @meant_moments(pair)
  @spells(pair)
    .map(spell => Contact { pair, spell, is_meant: moments.any(it => spell.is_under_way(it)) })
}

fn Survey.spells(self, pair: Pair) -> List<Spell> {
  places = @places[pair.actor]
  match pair.other {
    :actor(i) => {
      others = @places[i]
      last = max(places.last_change(), others.last_change())
      spells(last, tick => actors_touch(places.at(tick), others.at(tick)))
    }
    :piece(i) => {
      body = Body(@scenery[i])
      notches = @notches[Int(@angles.revolve.rims.floor_at(@scenery[i].spot.radius))]
      last = max(places.last_change(), notches.last_change())
      spells(last, tick => body.touches(places.at(tick), notches.at(tick)))
    }
  }
}

fn spells(last: Tick, is_touching: fn(Tick) -> Bool) -> List<Spell> {
  var found = List<Spell>()
  var since: Tick? = none
  for tick in 0..=last {
    if is_touching(tick) {
      if since is none { since = tick }
    } else if since is some(start) {
      found.push(Spell { start, end: tick })
      since = none
    }
  }

  if since is some(start) { found.push(Spell { start, end: none }) }
  found
}

// A contact of this pair is meant if it's under way at any of these ticks.
fn Survey.meant_moments(self, pair: Pair) -> List<Tick> {
  own = ticked_moments(@actors[pair.actor])
  match pair.other {
    :actor(i) => own + ticked_moments(@actors[i])
    :piece(i) => if @scenery[i].kind == :bench { own } else { [] }
  }
}

fn ticked_moments(actor: Actor) -> List<Tick> {
  var moments: List<Tick> = if actor.means_contact { [0] } else { [] }
  for cue in actor.moves.cues {
    if cue.what.means_contact and cue.what.mark is not none { moments.push(cue.end()) }
  }

  moments
}
