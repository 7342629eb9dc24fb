// A floor makes one turn at a time, and an actor makes one move at a time. A Schedule keeps either
// kind of cue in order.
import json { Json }

// Time is counted in whole ticks, so that the rules about it are exact.
pub const second = 100
pub const last_tick = 600 * second
pub const shortest_cue = second / 2

pub type Tick = Int where 0 <= it <= last_tick
pub type Length = Int where shortest_cue <= it <= last_tick

// Cues are set and called in tenths of a second.
pub const tenth = second / 10

pub fn nearest_tenth(ticks: Int) -> Tick { (ticks.clamp(0, last_tick) + tenth / 2) / tenth * tenth }

pub data Cue<T> { start: Tick, length: Length, what: T }
pub Cue<T: Json> is Json

pub fn Cue.between<T>(from_second: Int, until_second: Int, take what: T) -> Cue<T> {
  Cue { start: from_second * second, length: (until_second - from_second) * second, what }
}

pub fn Cue.end(self) -> Int { @start + @length }

// A change would have made a cue end after the last tick.
pub data OutOfTime {}

pub type Schedule<T> { pub readonly cues: List<Cue<T>> }
  claim every cue in @cues { cue.end() <= last_tick }
  // allow(slow-guard): No more than 1,200 cues fit before the last tick.
  claim every later in 0..@cues.size {
    every earlier in 0..later { @cues[earlier].end() <= @cues[later].start }
  }

pub Schedule<T: Json> is Json

pub fn Schedule.new<T>() -> Schedule<T> { Schedule { cues: [] } }

pub fn Schedule.end(self) -> Tick { @cues.last()?.end() else 0 }

// Adds a cue, and returns its position. It waits for one that's under way, and pushes back any
// later ones that it would run into.
pub fn Schedule.add<T: Copy + Owned>(edit self, cue: Cue<T>) -> Size {
  claim if fails { identical(self, old self) }

  // Cues are only ever delayed. None is lost, shortened or altered.
  claim if succeeds {
    @cues.size == old @cues.size + 1 and result < @cues.size and is_delayed(cue, @cues[result])
  }

  claim if succeeds {
    every i, other in old @cues {
      is_delayed(other, @cues[if i < result { i } else { i + 1 }])
    }
  }

  position = @cues.count(other => other.start <= cue.start)
  var wanted = copy @cues
  wanted.insert(position, cue)
  self = Schedule.in_order(wanted)
  position
}

pub fn Schedule.remove(edit self, position: Size) {
  require position < @cues.size

  _ = @cues.remove(position)
}

// Puts a cue in place of the one at this position, and returns where it ends up.
pub fn Schedule.replace<T: Copy + Owned>(edit self, position: Size, cue: Cue<T>) -> Size {
  require position < @cues.size
  claim if fails { identical(self, old self) } else { @cues.size == old @cues.size }

  var changed = copy self
  changed.remove(position)
  new_position = changed.add(cue)
  self = changed
  new_position
}

spec fn is_delayed<T>(before: Cue<T>, after: Cue<T>) -> Bool {
  after.start >= before.start
    and after.length == before.length
    and identical(after.what, before.what)
}

// Each cue is delayed, if it has to be, until the one before it has ended.
pub fn Schedule.in_order<T: Copy + Owned>(wanted: [Cue<T>]) -> Schedule<T> {
  claim if succeeds {
    result.cues.size == wanted.size and every i, cue in wanted { is_delayed(cue, result.cues[i]) }
  }

  var cues = List<Cue<T>>()
  var free_from: Tick = 0
  for cue in wanted {
    placed = Cue { ..cue, start: max(cue.start, free_from) }
    free_from = Tick.of(placed.end()) else fail OutOfTime {}
    cues.push(placed)
  }

  Schedule { cues }
}
