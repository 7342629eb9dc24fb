// Follows the cast through a scene once, and can then give the contacts of any pair.
part of contacts

// Where everyone and everything is, at every tick.
pub type Survey {
  actors: List<Actor>,
  routes: List<Route>,
  scenery: List<Piece>,
  angles: Angles,
  notches: List<Track>,
  trails: List<List<Trail>>,
}
  claim @routes.size == @actors.size and @trails.size == @actors.size
  claim are_notches(@notches, @angles.revolve)
  claim every i, route in @routes {
    route.revolve == @angles.revolve and are_trails(@trails[i], route)
  }

pub spec fn Survey.staging(self) -> Staging {
  Staging { actors: @actors, routes: @routes, scenery: @scenery }
}

pub fn Survey.new(revolve: Revolve, cast: [Blocking], scenery: [Piece]) -> Survey {
  require every blocking in cast { blocking.route.revolve == revolve }
  claim identical(result.staging(), staging_of(cast, scenery))

  angles = Angles(revolve)
  notches = Floor.all.map(floor => tracks.notches(angles, floor))
  Survey {
    actors: cast.map(it => it.actor),
    routes: cast.map(it => it.route),
    scenery,
    trails: cast.map(it => trails_of(it.route, angles, notches)),
    angles,
    notches,
  }
}

// There's one for each floor.
fn trails_of(route: Route, angles: Angles, notches: [Track]) -> List<Trail> {
  proved require route.revolve == angles.revolve and are_notches(notches, angles.revolve)
  claim are_trails(result, route)

  places = tracks.places(angles, route)
  notches.map(notch => Trail(places, notch))
}

// Puts in an actor whose moves have changed, which saves following everyone else again.
pub fn Survey.recast(edit self, position: Size, actor: Actor, route: Route) {
  require position < @actors.size, route.revolve == @routes[position].revolve
  claim identical(@staging(), (old @staging()).recast(position, actor, route))

  @actors[position] = actor
  @routes[position] = route
  @trails[position] = trails_of(route, @angles, @notches)
}

pub fn Survey.pairs(self) -> List<Pair> {
  claim every pair: Pair { result.has(pair) == @staging().has(pair) }
  claim every j, later in result {
    every i in 0..j { is_listed_before(result[i], later) }
  }

  var found = List<Pair>()
  for actor in 0..@actors.size {
    for later in actor + 1..@actors.size {
      invariant are_pairs_before(found, @staging(), Pair { actor, other: :actor(later) })

      found.push(Pair { actor, other: :actor(later) })
    }

    for piece in 0..@scenery.size {
      invariant are_pairs_before(found, @staging(), Pair { actor, other: :piece(piece) })

      found.push(Pair { actor, other: :piece(piece) })
    }
  }

  found
}

pub fn Survey.between(self, pair: Pair) -> List<Contact> {
  proved require @staging().has(pair)
  claim are_contacts_of(result, @staging(), pair)

  moments = @meant_moments(pair)
  @spells(pair)
    .map(spell => Contact { pair, spell, is_meant: moments.any(it => spell.is_under_way(it)) })
}

// A contact of this pair is meant if it's under way at any of these ticks.
fn Survey.meant_moments(self, pair: Pair) -> List<Tick> {
  proved require @staging().has(pair)
  claim every tick: Tick { result.has(tick) == is_meant_at(@staging(), pair, tick) }

  own = ticked_moments(@actors[pair.actor])
  match pair.other {
    :actor(i) => own + ticked_moments(@actors[i])
    :piece(i) => if @scenery[i].kind == :bench { own } else { [] }
  }
}

fn ticked_moments(actor: Actor) -> List<Tick> {
  claim every tick: Tick { result.has(tick) == is_ticked_at(actor, tick) }

  var moments: List<Tick> = if actor.means_contact { [0] } else { [] }
  for cue in actor.moves.cues {
    if cue.what.means_contact and cue.what.mark is not none { moments.push(cue.end()) }
  }

  moments
}
