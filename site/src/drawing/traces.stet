// The two things that a move leaves behind: the path that it's seen to take, and its footprints.
import ../rules/blocking { Blocking }
import ../rules/pace { Stretch }
import ../rules/revolve { Floor }
import ../rules/route { Route }
import ../rules/schedule { Tick, second }
import ../rules/spot { Vector, degree }
import ./paths

const ticks_per_point = 5
const step_meters = 0.45

// Where the actor is, to someone who's standing on `frame`.
pub fn place(route: Route, frame: Floor, tick: Tick) -> Vector {
  route.revolve.mark_under(route.spot_at(tick), frame, tick).vector()
}

pub fn path(route: Route, frame: Floor, start: Tick, end: Tick) -> Text {
  var points = List<Vector>()
  for tick in start..end + ticks_per_point by ticks_per_point {
    point = place(route, frame, min(tick, end))
    is_new = points.last().map(last => (point - last).length() > 0.1) else true
    if is_new or tick >= end { points.push(point) }
  }

  paths.line(points)
}

// A short stroke for each step that the actor takes on this floor, as it would be painted there.
pub fn footprints(blocking: Blocking, floor: Floor) -> Text {
  var strokes = ""
  for stretches in blocking.stretches {
    for stretch in stretches {
      if stretch.floor != floor { continue }
      for count, (tick, velocity) in footfalls(stretch) {
        forward = velocity.turned(-blocking.route.revolve.angle(floor, tick)) / velocity.length()
        aside = forward.turned(90 * degree) * (if count % 2 == 0 { 0.09 } else { -0.09 })
        foot = place(blocking.route, floor, tick) + aside
        strokes.add(paths.line([foot - forward * 0.06, foot + forward * 0.06]))
      }
    }
  }

  strokes
}

// When each foot comes down, and the actor's velocity then.
fn footfalls(stretch: Stretch) -> List<(Tick, Vector)> {
  var found = List<(Tick, Vector)>()
  var walked = step_meters / 2.0
  for i, sample in stretch.samples {
    meters_per_tick = sample.speed() / F64(second)
    for tick in sample.tick..(stretch.samples.get(i + 1)?.tick else stretch.end) {
      walked += meters_per_tick
      if walked >= step_meters {
        found.push((tick, sample.velocity))
        walked = walked.floor_mod(step_meters)
      }
    }
  }

  found
}
