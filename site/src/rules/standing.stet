// Warns about anyone who stands or holds at an edge while it's moving too fast.
import ./blocking { Blocking }
import ./crossings { is_over_limit, is_top_speed }
import ./revolve { Drive }
import ./schedule { Tick, last_tick }
import ./turn

// In millimeters. Someone who's this near an edge, on either side, may have a foot over it.
const foot_reach = 150

// One unbroken spell at the outer edge of `edge`. `speed` is that edge's fastest in it.
pub data Warning { actor: Size, edge: Drive, start: Tick, end: Tick, speed: Int }

// The whole cast's warnings, in order of time.
pub fn warnings(blockings: [Blocking]) -> List<Warning> {
  // Nobody is at risk without a warning, at any moment of the scene.
  claim every actor, blocking in blockings { misses_no_risk(result, blocking, actor, 0, last_tick) }

  // Each warning is one whole spell, with its true speed.
  claim every it in result {
    it.actor < blockings.size and is_spell(blockings[it.actor], it)
  }

  // None is listed twice, and the button that visits them in turn can tell them all apart.
  claim every i in 1..result.size {
    (result[i - 1].start, result[i - 1].actor) < (result[i].start, result[i].actor)
  }

  var found = List<Warning>()
  for actor, blocking in blockings {
    invariant every i in 0..actor { misses_no_risk(found, blockings[i], i, 0, last_tick) }
    invariant every it in found { it.actor < actor and is_spell(blockings[it.actor], it) }
    invariant every j, later in found {
      every i in 0..j {
        (found[i].actor, found[i].start) < (later.actor, later.start)
      }
    }

    found.append(warnings_of(blocking, actor))
  }

  found.sorted_by(it => (it.start, it.actor))
}

// Only a walk takes anyone nearer to an edge or farther from it, so this goes from walk to walk.
fn warnings_of(blocking: Blocking, actor: Size) -> List<Warning> {
  claim are_spells(result, blocking, actor, 0, last_tick)

  cues = blocking.actor.moves.cues
  var found = List<Warning>()
  var since: Tick = 0
  for done, cue in cues {
    invariant are_spells(found, blocking, actor, 0, since)
    invariant every i, other in cues {
      if i < done { other.what.mark is none or other.end() <= since } else { since <= other.start }
    }

    if cue.what.mark is none { continue }
    found.append(between_walks(blocking, actor, since, cue.start))
    since = cue.end()
  }

  found + between_walks(blocking, actor, since, last_tick)
}

fn between_walks(blocking: Blocking, actor: Size, since: Tick, until: Tick) -> List<Warning> {
  proved require since <= until and every tick in since..until { not is_walking(blocking, tick) }
  proved require since == 0 or is_walking(blocking, since - 1)
  proved require until == last_tick or is_walking(blocking, until)
  claim are_spells(result, blocking, actor, since, until)

  revolve = blocking.route.revolve
  radius = blocking.route.spot_at(since).radius
  prove every tick in since..until { blocking.route.spot_at(tick).radius == radius } by {
    keeps_the_radius(blocking, since, tick)
  }

  // The ring is too wide for anyone to be near both edges.
  edge = Drive.all.first_where(it => (radius - revolve.rims.radius(it)).abs() <= foot_reach)
    else return []

  // Most scenes are far shorter than ten minutes, and nothing moves after the last turn.
  stop = revolve.last_turn_end().clamp(since, until)
  prove every tick in stop..until { not is_at_risk(blocking, edge, tick) } by {
    turn.rests_between_turns(revolve.disk_turns, tick, tick + 1)
    turn.rests_between_turns(revolve.ring_turns, tick, tick + 1)
  }

  speeds = crossings.edge_speeds(revolve, edge, since, stop)
  prove every tick in since..stop {
    is_at_risk(blocking, edge, tick) == (speeds[tick - since] > blocking.limit)
  }

  prove every tick in since..until {
    every other: Drive { other == edge or not is_at_risk(blocking, other, tick) }
  }

  var found = List<Warning>()
  for i, speed in speeds {
    invariant every it in found {
      it.actor == actor and it.edge == edge and since <= it.start < it.end <= since + i
    }

    invariant every j, later in found {
      every k in 0..j { found[k].end < later.start }
    }

    invariant every tick in since..since + i {
      if speeds[tick - since] > blocking.limit {
        any it in found { it.start <= tick < it.end }
      }
    }

    invariant every it in found {
      every tick in it.start..it.end { blocking.limit < speeds[tick - since] <= it.speed }
    }

    invariant every it in found {
      any tick in it.start..it.end { speeds[tick - since] == it.speed }
    }

    invariant every it in found {
      it.start == since or speeds[it.start - 1 - since] <= blocking.limit
    }

    invariant every it in found {
      it.end == since + i or speeds[it.end - since] <= blocking.limit
    }

    if speed <= blocking.limit { continue }
    tick = since + i
    if edit found.last() is some(spell) and spell.end == tick {
      spell.end = tick + 1
      spell.speed = max(spell.speed, speed)
    } else {
      found.push(Warning { actor, edge, start: tick, end: tick + 1, speed })
    }
  }

  found
}

// In this hundredth of a second they aren't on a walk, and are 0.15 m or less from an edge that's
// over the limit.
spec fn is_at_risk(blocking: Blocking, edge: Drive, tick: Int) -> Bool {
  revolve = blocking.route.revolve
  0 <= tick < last_tick
    and not is_walking(blocking, tick)
    and -150 <= blocking.route.spot_at(tick).radius - revolve.rims.radius(edge) <= 150
    and is_over_limit(revolve, edge, tick, blocking.limit)
}

spec fn is_walking(blocking: Blocking, tick: Int) -> Bool {
  any cue in blocking.actor.moves.cues {
    cue.what.mark is not none and cue.start <= tick < cue.end()
  }
}

spec fn misses_no_risk(
  found: [Warning],
  blocking: Blocking,
  actor: Int,
  since: Int,
  until: Int,
) -> Bool {
  every tick in since..until {
    every edge: Drive {
      if is_at_risk(blocking, edge, tick) {
        any it in found {
          it.actor == actor and it.edge == edge and it.start <= tick < it.end
        }
      }
    }
  }
}

spec fn is_spell(blocking: Blocking, it: Warning) -> Bool {
  it.start < it.end
    and (every tick in it.start..it.end { is_at_risk(blocking, it.edge, tick) })
    and not is_at_risk(blocking, it.edge, it.start - 1)
    and not is_at_risk(blocking, it.edge, it.end)
    and is_top_speed(blocking.route.revolve, it.edge, it.start, it.end, it.speed)
}

// These are all of this actor's spells between two ticks, in order, and nothing else.
spec fn are_spells(
  found: [Warning],
  blocking: Blocking,
  actor: Int,
  since: Int,
  until: Int,
) -> Bool {
  misses_no_risk(found, blocking, actor, since, until)
    and (every it in found {
      it.actor == actor and since <= it.start < until and is_spell(blocking, it)
    })
    and every j, later in found {
      every i in 0..j { found[i].start < later.start }
    }
}

proof fn keeps_the_radius(blocking: Blocking, since: Tick, until: Tick) {
  require since <= until, every tick in since..until { not is_walking(blocking, tick) }
  claim blocking.route.spot_at(until).radius == blocking.route.spot_at(since).radius

  if since < until {
    keeps_the_radius(blocking, since, until - 1)
    crossings.only_legs_cross(blocking.route, until - 1)
  }
}
