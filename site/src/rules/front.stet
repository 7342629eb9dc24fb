// Works out how far a turn has to go to stop with a piece of scenery at the front.
import ./revolve { Drive, Revolve, turned_under }
import ./scenery { Piece }
import ./schedule { Cue, Tick }
import ./spot { Spot, degree, full_circle }
import ./turn { Degrees, Turn, most_degrees }

// The positions of the pieces that go round with a floor, in the scenery's order.
pub fn riders(revolve: Revolve, drive: Drive, scenery: [Piece]) -> List<Size> {
  claim every i in result { i < scenery.size }
  claim every i, piece in scenery { result.has(i) == rides(revolve, drive, piece.spot) }
  claim every i in 1..result.size { result[i - 1] < result[i] }

  var found = List<Size>()
  for i, piece in scenery {
    if revolve.rims.floor_at(piece.spot.radius) == drive.floor { found.push(i) }
  }

  found
}

// `opening` is where the piece is as the scene opens, on the floor that makes this turn.
pub fn degrees_to_front(revolve: Revolve, cue: Cue<Turn>, opening: Spot) -> Degrees {
  spec earlier = turned_under(revolve, opening, 0, cue.start)
  claim is_front(opening.bearing + earlier + cue.what.direction.sign * result * degree)
  claim keeps_its_circles(cue.what.degrees, result)

  bearing = revolve.carried(opening, 0, cue.start).bearing
  to_go = (-cue.what.direction.sign * bearing).floor_mod(full_circle)
  part = (to_go + degree / 2) / degree % 360

  // A turn of more than a circle is never shortened to its final angle.
  circles = if cue.what.degrees > 360 { cue.what.degrees / 360 } else { 0 }
  degrees = circles * 360 + part
  if degrees == 0 { 360 } else if degrees > most_degrees { degrees - 360 } else { degrees }
}

pub spec fn rides(revolve: Revolve, drive: Drive, spot: Spot) -> Bool {
  match drive {
    :disk => spot.radius <= revolve.rims.disk
    :ring => revolve.rims.disk < spot.radius <= revolve.rims.ring
  }
}

// Whether the audience sees what opened at this spot within half a degree of the front.
pub spec fn is_at_front(revolve: Revolve, opening: Spot, tick: Tick) -> Bool {
  is_front(opening.bearing + turned_under(revolve, opening, 0, tick))
}

spec fn is_front(angle: Int) -> Bool {
  bearing = angle.floor_mod(full_circle)
  2 * min(bearing, full_circle - bearing) <= degree
}

// A turn of up to a circle stays so, and a longer one has as many whole circles as it had. Only the
// longest of all may have to give up part of its last.
pub spec fn keeps_its_circles(before: Int, after: Int) -> Bool {
  if before <= 360 { return after <= 360 }
  if before == most_degrees { return after > before - 360 }
  after / 360 == before / 360
}
