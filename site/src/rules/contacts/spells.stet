// Scans the ticks for the spells in which a pair is touching.
part of contacts

fn Survey.spells(self, pair: Pair) -> List<Spell> {
  proved require @staging().has(pair)
  claim every spell in result { is_whole(spell, @staging(), pair) }
  claim every tick: Tick {
    if is_touching(@staging(), pair, tick) {
      any spell in result { spell.is_under_way(tick) }
    }
  }

  claim every j, later in result {
    every i in 0..j { result[i].start < later.start }
  }

  match pair.other {
    :actor(i) => {
      places = @trails[pair.actor][Int(Floor.stage)].marks
      others = @trails[i][Int(Floor.stage)].marks
      last = max(places.last_change(), others.last_change())
      prove every tick: Tick {
        is_touching(@staging(), pair, tick)
          == actors_touch(places.at(min(tick, last)), others.at(min(tick, last)))
      }

      spells(last, tick => actors_touch(places.at(tick), others.at(tick)), tick => tick + 1)
    }
    :piece(i) => {
      body = Body(@scenery[i])
      floor = @angles.revolve.rims.floor_at(@scenery[i].spot.radius)
      trail = @trails[pair.actor][Int(floor)]
      prove every tick: Tick {
        is_touching(@staging(), pair, tick)
          == body.touches(trail.marks.at(min(tick, trail.marks.last_change())))
      }

      spells(
        trail.marks.last_change(),
        tick => body.touches(trail.marks.at(tick)),
        tick => trail.next_chance(body.bounds, tick),
      )
    }
  }
}

// Nothing changes after `last`. From a tick that's apart, they stay so until `next_chance`.
fn spells(last: Tick, touches: fn(Tick) -> Bool, next_chance: fn(Tick) -> Int) -> List<Spell> {
  proved require every tick in 0..=last {
    next_chance(tick) > tick
      and every later in tick + 1..min(next_chance(tick), last + 1) { not touches(later) }
  }

  claim every it in result {
    it.start <= last
      and (it.end else last) <= last
      and (every tick in it.start..min(it.stop(), last + 1) { touches(tick) })
      and (it.start == 0 or not touches(it.start - 1))
      and if it.end is some(end) { not touches(end) }
  }

  claim every tick in 0..=last {
    if touches(tick) {
      any it in result { it.is_under_way(tick) }
    }
  }

  claim every j, later in result {
    every i in 0..j { result[i].start < later.start }
  }

  var found = List<Spell>()
  var tick = 0
  while tick <= last {
    invariant tick >= 0 and (tick == 0 or tick > last or not touches(tick))
    invariant every it in found { it.start < tick }
    invariant every it in found {
      it.start <= last
        and (it.end else last) <= last
        and (every at in it.start..min(it.stop(), last + 1) { touches(at) })
        and (it.start == 0 or not touches(it.start - 1))
        and if it.end is some(end) { not touches(end) }
    }

    spec since = tick
    while tick <= last and not touches(tick) {
      invariant since <= tick and every at in since..min(tick, last + 1) { not touches(at) }

      tick = next_chance(tick)
    }

    if tick > last { break }
    start = tick
    while tick <= last and touches(tick) {
      invariant start <= tick <= last + 1 and every at in start..tick { touches(at) }

      tick += 1
    }

    found.push(Spell { start, end: if tick > last { none } else { tick } })
  }

  found
}
