// Warns about anyone who stands or holds at an edge while it's moving too fast.
import ./blocking { Blocking }
import ./crossings { is_over_limit, is_top_speed }
import ./revolve { Drive }
import ./schedule { Tick, last_tick }

// One unbroken spell at the outer edge of `edge`. `speed` is that edge's fastest in it.
pub data Warning { actor: Size, edge: Drive, start: Tick, end: Tick, speed: Int }

// The whole cast's warnings, in order of time.
pub fn warnings(blockings: [Blocking]) -> List<Warning> {
  // Nobody is at risk without a warning, at any moment of the scene.
  claim every actor, blocking in blockings { warns_until(result, blocking, actor, last_tick) }

  // Each warning is one whole spell, with its true speed.
  claim every it in result {
    it.actor < blockings.size and is_spell(blockings[it.actor], it)
  }

  // None is listed twice, and the button that visits them in turn can tell them all apart.
  claim every i in 1..result.size {
    (result[i - 1].start, result[i - 1].actor) < (result[i].start, result[i].actor)
  }

  []
}

// In this hundredth of a second they aren't on a walk, and are 0.15 m or less from an edge that's
// over the limit.
spec fn is_at_risk(blocking: Blocking, edge: Drive, tick: Int) -> Bool {
  revolve = blocking.route.revolve
  0 <= tick < last_tick
    and not is_walking(blocking, tick)
    and -150 <= blocking.route.spot_at(tick).radius - revolve.rims.radius(edge) <= 150
    and is_over_limit(revolve, edge, tick, blocking.limit)
}

spec fn is_walking(blocking: Blocking, tick: Int) -> Bool {
  any cue in blocking.actor.moves.cues {
    cue.what.mark is not none and cue.start <= tick < cue.end()
  }
}

spec fn warns_until(found: [Warning], blocking: Blocking, actor: Int, until: Int) -> Bool {
  every tick in 0..until {
    every edge: Drive {
      if is_at_risk(blocking, edge, tick) {
        any it in found {
          it.actor == actor and it.edge == edge and it.start <= tick < it.end
        }
      }
    }
  }
}

spec fn is_spell(blocking: Blocking, it: Warning) -> Bool {
  it.start < it.end
    and (every tick in it.start..it.end { is_at_risk(blocking, it.edge, tick) })
    and not is_at_risk(blocking, it.edge, it.start - 1)
    and not is_at_risk(blocking, it.edge, it.end)
    and is_top_speed(blocking.route.revolve, it.edge, it.start, it.end, it.speed)
}
