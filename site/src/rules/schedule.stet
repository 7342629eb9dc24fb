// A floor makes one turn at a time, and an actor makes one move at a time. A Schedule keeps either
// kind of cue in order.
import json { Json }

// Time is counted in whole ticks, so that the rules about it are exact.
pub const second = 100
pub const last_tick = 600 * second
pub const shortest_cue = second / 2
pub const most_cues = last_tick / shortest_cue

pub type Tick = Int where 0 <= it <= last_tick
pub type Length = Int where shortest_cue <= it <= last_tick

// Cues are set and called in tenths of a second.
pub const tenth = second / 10

pub fn nearest_tenth(ticks: Int) -> Tick { (ticks.clamp(0, last_tick) + tenth / 2) / tenth * tenth }

pub data Cue<T> { start: Tick, length: Length, what: T }
pub Cue<T: Json> is Json

pub fn Cue.between<T>(from_second: Int, until_second: Int, take what: T) -> Cue<T> {
  Cue { start: from_second * second, length: (until_second - from_second) * second, what }
}

pub fn Cue.end(self) -> Int { @start + @length }

// A change would have made a cue end after the last tick.
pub data OutOfTime {}

pub type Schedule<T> { pub readonly cues: List<Cue<T>> }
  claim every cue in @cues { cue.end() <= last_tick }
  // allow(slow-guard): No more than 1,200 cues fit before the last tick.
  claim every later in 0..@cues.size {
    every earlier in 0..later { @cues[earlier].end() <= @cues[later].start }
  }

pub Schedule<T: Json> is Json

pub fn Schedule.new<T>() -> Schedule<T> { Schedule { cues: [] } }

pub fn Schedule.end(self) -> Tick { @cues.last()?.end() else 0 }

// Adds a cue, and returns its position. It waits for one that's under way, and pushes back any
// later ones that it would run into.
pub fn Schedule.add<T: Copy + Owned>(edit self, cue: Cue<T>) -> Size {
  claim if fails { identical(self, old self) }

  // Cues are only ever delayed. None is lost, shortened or altered.
  claim if succeeds {
    @cues.size == old @cues.size + 1 and result < @cues.size and is_delayed(cue, @cues[result])
  }

  claim if succeeds {
    every i, other in old @cues {
      is_delayed(other, @cues[if i < result { i } else { i + 1 }])
    }
  }

  // A cue is delayed no more than it has to be, and those that start no later don't move.
  claim if succeeds {
    is_placed(cue, @cues, result)
      and every i, other in old @cues { makes_way(other, i, cue, @cues, result) }
  }

  claim if is_free(old @cues, cue) {
    succeeds and identical(@cues, (old @cues)[..result] + [cue] + (old @cues)[result..])
  }

  position = @cues.count(other => other.start <= cue.start)
  proof earlier_cues_come_first(@cues, cue.start)
  var wanted = copy @cues
  wanted.insert(position, cue)
  self = Schedule.in_order(wanted)
  prove every i in 0..position { identical(@cues[i], wanted[i]) }
  position
}

pub fn Schedule.remove(edit self, position: Size) {
  require position < @cues.size
  claim is_removed(old self, position, self)

  _ = @cues.remove(position)
}

// Puts a cue in place of the one at this position, and returns where it ends up.
pub fn Schedule.replace<T: Copy + Owned>(edit self, position: Size, cue: Cue<T>) -> Size {
  require position < @cues.size
  claim if fails { identical(self, old self) } else { @cues.size == old @cues.size }
  claim if succeeds { is_replaced(old self, position, cue, self, result) }

  // One that still fits between its neighbors is never refused, and disturbs nothing.
  claim if (old self).has_room(position, cue.start, cue.length) {
    succeeds and result == position and identical(@cues, (old @cues).with_item_at(position, cue))
  }

  var changed = copy self
  changed.remove(position)
  new_position = changed.add(cue)
  self = changed
  new_position
}

// There's one more cue, at `landed`, and the others have at most been delayed.
pub spec fn is_added<T>(before: Schedule<T>, after: Schedule<T>, landed: Int) -> Bool {
  after.cues.size == before.cues.size + 1 and every i, other in before.cues {
    is_delayed(other, after.cues[if i < landed { i } else { i + 1 }])
  }
}

pub spec fn is_removed<T>(before: Schedule<T>, position: Int, after: Schedule<T>) -> Bool {
  0 <= position < before.cues.size
    and identical(after.cues, before.cues[..position] + before.cues[position + 1..])
}

// `cue` has taken the place of the one at `position`, and is now at `landed`. The others are all
// still there, in the order that they had.
pub spec fn is_replaced<T>(
  before: Schedule<T>,
  position: Int,
  cue: Cue<T>,
  after: Schedule<T>,
  landed: Int,
) -> Bool {
  after.cues.size == before.cues.size
    and is_placed(cue, after.cues, landed)
    and every i, other in before.cues {
      i == position
        or makes_way(other, if i < position { i } else { i - 1 }, cue, after.cues, landed)
    }
}

// Whether the cue at this position could be timed so, and still be between its neighbors.
pub spec fn Schedule.has_room(self, position: Int, start: Int, length: Int) -> Bool {
  start + length <= last_tick and every i, other in @cues {
    (i >= position or other.end() <= start) and (i <= position or start + length <= other.start)
  }
}

spec fn is_free<T>(cues: [Cue<T>], cue: Cue<T>) -> Bool {
  cue.end() <= last_tick
    and every other in cues { other.end() <= cue.start or cue.end() <= other.start }
}

// `rank` is the place that `other` has among the cues that make way.
spec fn makes_way<T>(other: Cue<T>, rank: Int, cue: Cue<T>, after: [Cue<T>], landed: Int) -> Bool {
  if other.start <= cue.start {
    0 <= rank < landed < after.size and identical(after[rank], other)
  } else {
    rank >= landed and is_placed(other, after, rank + 1)
  }
}

// It's at this position, and starts when it asked to, or else as soon as the one before has ended.
spec fn is_placed<T>(cue: Cue<T>, cues: [Cue<T>], at: Int) -> Bool {
  0 <= at < cues.size
    and is_delayed(cue, cues[at])
    and cues[at].start == max(cue.start, if at == 0 { 0 } else { cues[at - 1].end() })
}

spec fn is_delayed<T>(before: Cue<T>, after: Cue<T>) -> Bool {
  after.start >= before.start
    and after.length == before.length
    and identical(after.what, before.what)
}

// Each cue is delayed, if it has to be, until the one before it has ended.
pub fn Schedule.in_order<T: Copy + Owned>(wanted: [Cue<T>]) -> Schedule<T> {
  claim if succeeds {
    result.cues.size == wanted.size and every i, cue in wanted { is_delayed(cue, result.cues[i]) }
  }

  claim if succeeds {
    every i, cue in wanted { is_placed(cue, result.cues, i) }
  }

  claim if every i, cue in wanted { cue.end() <= (wanted.get(i + 1)?.start else last_tick) } {
    succeeds and identical(result.cues, wanted)
  }

  var cues = List<Cue<T>>()
  var free_from: Tick = 0
  for cue in wanted {
    placed = Cue { ..cue, start: max(cue.start, free_from) }
    free_from = Tick.of(placed.end()) else fail OutOfTime {}
    cues.push(placed)
  }

  Schedule { cues }
}

proof fn earlier_cues_come_first<T>(cues: [Cue<T>], start: Tick) {
  require every later in 0..cues.size {
    every earlier in 0..later { cues[earlier].start <= cues[later].start }
  }

  claim every i, cue in cues {
    (i < cues.count(other => other.start <= start)) == (cue.start <= start)
  }

  if cues.size > 0 { earlier_cues_come_first(cues[..cues.size - 1], start) }
}

pub proof fn Schedule.is_not_long(self) {
  claim @cues.size <= most_cues

  prove every i in 0..@cues.size { @cues[i].start >= i * shortest_cue }
}
