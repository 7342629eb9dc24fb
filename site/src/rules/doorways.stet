// Finds the moments when doorways line up with each other or with the audience. How far from square
// a doorway may be, and still be in line, is in scenery/doorway.stet.
import ./changes { Work }
import ./front { is_at_front, rides }
import ./revolve { Floor, Revolve, Rims }
import ./scenery { Piece, least_play_with_audience }
import ./schedule { Tick }
import ./spot { Spot, full_circle, stage_radius }

// `other` is none for the audience. `closes` is the last tick that they're in line, or none if they
// stay so. `best` is the first tick at which they're as well aligned as they get.
pub data LineUp { doorway: Size, other: Size?, opens: Tick, best: Tick, closes: Tick? }

pub fn LineUp.is_open(self, tick: Tick) -> Bool { @opens <= tick <= (@closes else tick) }

// The two ends of the path, as the audience sees them at this tick.
pub fn LineUp.spots(self, revolve: Revolve, scenery: [Piece], tick: Tick) -> List<Spot> {
  far = @other.map(other => scenery[other].spot) else Spot.at(stage_radius, 0)
  [scenery[@doorway].spot, far].map(spot => revolve.carried(spot, 0, tick))
}

// One end of the path, which is a doorway or the audience.
data Opening { floor: Floor, bearing: Int, play: Int, is_central: Bool }

const audience = Opening { floor: :stage, bearing: 0, play: 0, is_central: false }

data Window { opens: Tick, best: Tick, closes: Tick? }

pub fn find(revolve: Revolve, scenery: [Piece]) -> List<LineUp> {
  // A doorway on the revolve is listed with the audience whenever it's at the front, in just the
  // sense that “Bring to the front” promises, up to the end of the last turn.
  claim every i, piece in scenery {
    if piece.kind == :doorway and piece.spot.radius <= revolve.rims.ring {
      lists_each_front(result, revolve, i, piece)
    }
  }

  ticks = revolve.last_turn_end() + 1
  angles = Floor.all.map(floor => List.filled_by(ticks, tick => revolve.angle(floor, tick)))
  var found = List<LineUp>()
  candidates = pairs(scenery)
  for at, (doorway, other) in candidates {
    invariant every (i, partner) in candidates[..at] {
      if partner is none and scenery[i].spot.radius <= revolve.rims.ring {
        lists_each_front(found, revolve, i, scenery[i])
      }
    }

    near = opening_of(scenery[doorway], revolve.rims)
    far = other.map(it => opening_of(scenery[it], revolve.rims)) else audience
    if near.floor == far.floor { continue }
    play = if other is none {
      max(near.play, least_play_with_audience)
    } else {
      near.play + far.play
    }

    for window in windows(near, far, play, angles) {
      found.push(LineUp {
        doorway,
        other,
        opens: window.opens,
        best: window.best,
        closes: window.closes,
      })
    }
  }

  found.sorted_by(it => it.best)
}

// A doorway that has just been brought to the front is in line with the audience as that turn ends.
pub proof fn lists_what_is_brought(work: Work, doorway: Size, now: Tick) {
  claim if work.selection is :turn(drive, _)
      and work.turn() is some(cue)
      and work.scene.scenery.get(doorway) is some(piece)
      and piece.kind == :doorway
      and rides(work.scene.revolve, drive, piece.spot) {
    scene = work.after(:bring_to_front(doorway), now).scene
    if find(scene.revolve, scene.scenery) returns found {
      any it in found {
        it.doorway == doorway and it.other is none and it.is_open(cue.end())
      }
    }
  }
}

// This works out the end for itself, so that a slip in `last_turn_end` can't be in the claim too.
spec fn lists_each_front(found: [LineUp], revolve: Revolve, doorway: Size, piece: Piece) -> Bool {
  every tick in 0..=max(revolve.disk_turns.end(), revolve.ring_turns.end()) {
    if is_at_front(revolve, piece.spot, tick) {
      any it in found {
        it.doorway == doorway and it.other is none and it.is_open(tick)
      }
    }
  }
}

fn pairs(scenery: [Piece]) -> List<(Size, Size?)> {
  claim every (i, _) in result { i < scenery.size }
  claim every i, piece in scenery {
    if piece.kind == :doorway { result.has((i, none)) }
  }

  var found = List<(Size, Size?)>()
  for first, piece in scenery {
    if piece.kind != :doorway { continue }
    for later in first + 1..scenery.size {
      if piece.lets_the_path_through() and scenery[later].lets_the_path_through() {
        found.push((first, later))
      }
    }

    found.push((first, none))
  }

  found
}

fn opening_of(piece: Piece, rims: Rims) -> Opening {
  Opening {
    floor: rims.floor_at(piece.spot.radius),
    bearing: piece.spot.bearing,
    play: piece.play(),
    is_central: piece.spot.radius == 0,
  }
}

// They're in line while their bearings are within `play`. `angles` has each floor's angle at each
// tick.
fn windows(near: Opening, far: Opening, play: Int, angles: [List<Int>]) -> List<Window> {
  claim every tick, angle in angles[Int(near.floor)] {
    if is_within(near.bearing + angle - far.bearing - angles[Int(far.floor)][tick], play) {
      is_covered(result, tick)
    }
  }

  // A doorway at the very center faces both ways.
  lap = if near.is_central or far.is_central { full_circle / 2 } else { full_circle }
  (near_angles, far_angles) = (angles[Int(near.floor)][..], angles[Int(far.floor)][..])

  var found = List<Window>()
  var last_zone = zone(near.bearing - far.bearing, play, lap)
  var least_miss = lap
  for tick, near_angle in near_angles {
    invariant if tick > 0 and is_in_line(last_zone) {
      found.size > 0 and found[found.size - 1].closes is none and found[found.size - 1].opens < tick
    }

    gap = near.bearing + near_angle - far.bearing - far_angles[tick]
    this_zone = zone(gap, play, lap)
    if tick == 0 or this_zone != last_zone {
      change_zone(edit found, last_zone, this_zone, tick)
      (last_zone, least_miss) = (this_zone, lap)
    }

    if not is_in_line(this_zone) { continue }
    miss = ((gap + lap / 2).floor_mod(lap) - lap / 2).abs()
    if miss < least_miss {
      least_miss = miss
      found[found.size - 1].best = tick
    }
  }

  found
}

spec fn is_within(gap: Int, play: Int) -> Bool {
  min(gap.floor_mod(full_circle), full_circle - gap.floor_mod(full_circle)) <= play
}

spec fn is_covered(found: [Window], tick: Int) -> Bool {
  any it in found { it.opens <= tick <= (it.closes else tick) }
}

// Numbers the ranges that the gap between two openings can be in, which are in line and out of line
// by turns. The numbers carry on from lap to lap, so a jump in them shows what was passed.
fn zone(gap: Int, play: Int, lap: Int) -> Int {
  proved require lap == full_circle or lap == full_circle / 2
  claim if is_within(gap, play) { is_in_line(result) }

  // A wide doorway at the center can be in line with another however they stand.
  if 2 * play >= lap { return 0 }
  2 * (gap + play).floor_div(lap) + (if (gap + play).floor_mod(lap) <= 2 * play { 0 } else { 1 })
}

fn is_in_line(zone_number: Int) -> Bool { zone_number % 2 == 0 }

fn change_zone(edit found: List<Window>, from: Int, to: Int, tick: Tick) {
  claim every earlier in 0..tick {
    if is_covered(old found, earlier) { is_covered(found, earlier) }
  }

  claim if is_in_line(to) {
    found.last() == Window { opens: tick, best: tick, closes: none }
  }

  if tick > 0 and is_in_line(from) { found[found.size - 1].closes = tick - 1 }

  // A fast turn can carry one doorway right past another between two ticks.
  for passed in min(from, to) + 1..max(from, to) {
    if is_in_line(passed) { found.push(Window { opens: tick, best: tick, closes: tick }) }
  }

  if is_in_line(to) { found.push(Window { opens: tick, best: tick, closes: none }) }
}
