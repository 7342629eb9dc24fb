// A revolve is a disk inside a ring, set into a stage that doesn't move.
import json { Json }
import ./schedule { Schedule, Tick, last_tick }
import ./spot { Radius, Spot }
import ./turn { Turn, angle_after, rates_between }

pub type Floor = disk | ring | stage

// The floors that turn.
pub table Drive | label: Str | floor: Floor {
  disk          | "Disk"     | :disk
  ring          | "Ring"     | :ring
}

pub const smallest_disk = 1000
pub const narrowest_ring = 500
pub const largest_ring = 6000

// The radius of each one's outer edge.
pub data Rims { disk: Radius, ring: Radius }
  where smallest_disk <= disk and disk + narrowest_ring <= ring <= largest_ring

pub Rims is Json

pub data Revolve {
  rims: Rims = Rims { disk: 3000, ring: 5000 },
  disk_turns: Schedule<Turn> = Schedule(),
  ring_turns: Schedule<Turn> = Schedule(),
}

pub Revolve is Json

pub fn Rims.radius(self, drive: Drive) -> Radius {
  if drive == :disk { @disk } else { @ring }
}

// An edge belongs to the floor inside it.
pub fn Rims.floor_at(self, radius: Radius) -> Floor {
  if radius <= @disk { :disk } else if radius <= @ring { :ring } else { :stage }
}

pub fn Revolve.turns(self, drive: Drive) -> edit Schedule<Turn> {
  if drive == :disk { @disk_turns } else { @ring_turns }
}

// How far clockwise a floor has gone since the scene began.
pub fn Revolve.angle(self, floor: Floor, tick: Tick) -> Int {
  match floor {
    :disk => angle_after(@disk_turns, tick)
    :ring => angle_after(@ring_turns, tick)
    :stage => 0
  }
}

// How far clockwise a floor goes between this tick and the next.
pub fn Revolve.rate(self, floor: Floor, tick: Tick) -> Int {
  @angle(floor, min(tick + 1, last_tick)) - @angle(floor, tick)
}

// The rate at each tick from `start` until `end`.
pub fn Revolve.rates(self, floor: Floor, start: Tick, end: Tick) -> List<Int> {
  match floor {
    :disk => rates_between(@disk_turns, start, end)
    :ring => rates_between(@ring_turns, start, end)
    :stage => List.filled(end - start, 0)
  }
}

// Where the audience sees a mark that's painted on a floor.
pub fn Revolve.seen(self, mark: Spot, floor: Floor, tick: Tick) -> Spot {
  mark.turned(@angle(floor, tick))
}

// The mark on a floor that the audience sees at this spot.
pub fn Revolve.mark_under(self, spot: Spot, floor: Floor, tick: Tick) -> Spot {
  claim @seen(result, floor, tick) == spot

  spot.turned(-@angle(floor, tick))
}

// Where a thing that's put down at one tick has been carried to by another.
pub fn Revolve.carried(self, spot: Spot, since: Tick, tick: Tick) -> Spot {
  floor = @rims.floor_at(spot.radius)
  @seen(@mark_under(spot, floor, since), floor, tick)
}
