// The turns of both floors, in the order that the operator takes them.
import ./revolve { Drive, Revolve }
import ./schedule { Cue }
import ./spot { to_meters, to_radians }
import ./turn { Turn, top_rate }

// `position` is the turn's place among those of its own floor.
pub data Call { number: Int, drive: Drive, position: Size, cue: Cue<Turn> }

// In meters a second, at the turn's fastest.
pub fn Call.rim_speed(self, revolve: Revolve) -> F64 {
  to_radians(top_rate(@cue)) * to_meters(revolve.rims.radius(@drive))
}

pub fn calls(revolve: Revolve) -> List<Call> {
  // Each turn is called once, just as it was planned.
  claim result.size == revolve.disk_turns.cues.size + revolve.ring_turns.cues.size
  claim every call in result {
    revolve.turns(call.drive).cues.get(call.position) == call.cue
  }

  claim every drive: Drive {
    every position in 0..revolve.turns(drive).cues.size {
      any call in result { call.drive == drive and call.position == position }
    }
  }

  claim every i in 1..result.size { result[i - 1].cue.start <= result[i].cue.start }
  claim every i, call in result { call.number == i + 1 }

  var found = List<Call>()
  for position, cue in revolve.disk_turns.cues {
    found.push(Call { number: 0, drive: :disk, position, cue })
  }

  for position, cue in revolve.ring_turns.cues {
    found.push(Call { number: 0, drive: :ring, position, cue })
  }

  found.sort_by(call => call.cue.start)
  for i in 0..found.size { found[i].number = i + 1 }
  found
}
