// A revolve is a disk inside a ring, set into a stage that doesn't move.
import json { Json }
import ./schedule { Schedule, Tick, last_tick }
import ./spot { Radius, Spot, full_circle }
import ./turn { Turn, angle_after, rates_between }

pub type Floor = disk | ring | stage

// The floors that turn.
pub table Drive | label: Str | floor: Floor {
  disk          | "Disk"     | :disk
  ring          | "Ring"     | :ring
}

pub const smallest_disk = 1000
pub const narrowest_ring = 500
pub const largest_ring = 6000

// The radius of each one's outer edge.
pub data Rims { disk: Radius, ring: Radius }
  where smallest_disk <= disk and disk + narrowest_ring <= ring <= largest_ring

pub Rims is Json

pub data Revolve {
  rims: Rims = Rims { disk: 3000, ring: 5000 },
  disk_turns: Schedule<Turn> = Schedule(),
  ring_turns: Schedule<Turn> = Schedule(),
}

pub Revolve is Json

pub fn Rims.radius(self, drive: Drive) -> Radius {
  // It's the last distance from the center that's still on that floor.
  claim @floor_at(result) == drive.floor and @floor_at(result + 1) != drive.floor

  if drive == :disk { @disk } else { @ring }
}

// An edge belongs to the floor inside it.
pub fn Rims.floor_at(self, radius: Radius) -> Floor {
  claim (result == :disk) == (radius <= @disk)
  claim (result == :ring) == (@disk < radius <= @ring)
  claim (result == :stage) == (@ring < radius)

  if radius <= @disk { :disk } else if radius <= @ring { :ring } else { :stage }
}

pub fn Revolve.turns(self, drive: Drive) -> edit Schedule<Turn> {
  if drive == :disk { @disk_turns } else { @ring_turns }
}

// Both floors are still from this tick on.
pub fn Revolve.last_turn_end(self) -> Tick { max(@disk_turns.end(), @ring_turns.end()) }

// How far clockwise a floor has gone since the scene began.
pub fn Revolve.angle(self, floor: Floor, tick: Tick) -> Int {
  // A floor follows the turns that are planned and called for it, and the stage never moves.
  claim every drive: Drive {
    if drive.floor == floor { result == angle_after(@turns(drive), tick) }
  }

  claim if floor == :stage or tick == 0 { result == 0 }

  match floor {
    :disk => angle_after(@disk_turns, tick)
    :ring => angle_after(@ring_turns, tick)
    :stage => 0
  }
}

// How far clockwise a floor goes between this tick and the next.
pub fn Revolve.rate(self, floor: Floor, tick: Tick) -> Int {
  @angle(floor, min(tick + 1, last_tick)) - @angle(floor, tick)
}

// The rate at each tick from `start` until `end`.
pub fn Revolve.rates(self, floor: Floor, start: Tick, end: Tick) -> List<Int> {
  require start <= end
  claim result.size == end - start
  claim every tick in start..end { result[tick - start] == @rate(floor, tick) }

  match floor {
    :disk => rates_between(@disk_turns, start, end)
    :ring => rates_between(@ring_turns, start, end)
    :stage => List.filled(end - start, 0)
  }
}

// Where the audience sees a mark that's painted on a floor.
pub fn Revolve.seen(self, mark: Spot, floor: Floor, tick: Tick) -> Spot {
  mark.turned(@angle(floor, tick))
}

// The mark on a floor that the audience sees at this spot.
pub fn Revolve.mark_under(self, spot: Spot, floor: Floor, tick: Tick) -> Spot {
  claim @seen(result, floor, tick) == spot

  spot.turned(-@angle(floor, tick))
}

// Where a thing that's put down at one tick has been carried to by another.
pub fn Revolve.carried(self, spot: Spot, since: Tick, tick: Tick) -> Spot {
  claim result.radius == spot.radius
  claim result.bearing
    == (spot.bearing + turned_under(self, spot, since, tick)).floor_mod(full_circle)

  floor = @rims.floor_at(spot.radius)
  @seen(@mark_under(spot, floor, since), floor, tick)
}

// How far the floor under a spot turns between two ticks. It goes straight from the rims to the
// planned turns, so that a slip in `floor_at` or `angle` can't be in both the code and its claims.
pub spec fn turned_under(revolve: Revolve, spot: Spot, since: Tick, until: Tick) -> Int {
  if spot.radius > revolve.rims.ring { return 0 }
  turns = if spot.radius > revolve.rims.disk { revolve.ring_turns } else { revolve.disk_turns }
  angle_after(turns, until) - angle_after(turns, since)
}
