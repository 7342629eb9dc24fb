// Works out how an actor has to walk: what their own feet must add to what the floor gives them.
import ./crossings { Crossing }
import ./revolve { Floor, Revolve }
import ./route { Leg, Route }
import ./schedule { Tick, second, tenth }
import ./spot { Vector, degree, to_radians }

// Anything slower, in meters a second, would be shown as 0.00.
pub const standstill = 0.005

// Stage left and stage right are as the actors see them. These go clockwise from the audience.
const headings: List<Text> = [
  "downstage", "down right", "stage right", "up right", "upstage", "up left", "stage left",
  "down left",
]

// The bounds fall between hundredths, so two speeds that are shown alike get the same name.
pub table Gait | label: Str   | fastest: F64 {
  still        | "Standing"   | standstill
  stroll       | "Stroll"     | 0.895
  walk         | "Walk"       | 1.495
  brisk        | "Brisk walk" | 2.095
  run          | "Run"        | 3.995
  impossible   | "Too fast"   | F64.infinity()
}

pub fn Gait.at(speed: F64) -> Gait {
  Gait.all.first_where(gait => speed < gait.fastest) else :impossible
}

pub fn heading(velocity: Vector) -> Text {
  eighth = 45 * degree
  headings[(velocity.spot().bearing + eighth / 2) / eighth % 8]
}

// The actor's velocity over the floor beneath them, in meters a second. Its direction is as the
// audience sees it.
pub fn velocity(revolve: Revolve, leg: Leg, tick: Tick) -> Vector {
  mark = leg.mark_at(tick)
  underfoot = revolve.rims.floor_at(mark.radius)
  spin = to_radians(revolve.rate(leg.frame, tick) - revolve.rate(underfoot, tick))
  sweep = mark.turned(90 * degree).vector() * spin
  (leg.stride() + sweep).turned(revolve.angle(leg.frame, tick)) * F64(second)
}

pub fn velocity_on(route: Route, tick: Tick) -> Vector {
  velocity(route.revolve, route.leg_at(tick) else return Vector {}, tick)
}

pub data Sample { tick: Tick, velocity: Vector }

pub fn Sample.speed(self) -> F64 { @velocity.length() }

// A part of a leg that's all on one floor. The walk has to change at each edge, so each has its own
// figures.
pub data Stretch { start: Tick, end: Tick, floor: Floor, samples: List<Sample> } where start < end

// `crossings` may include those of the actor's other legs.
pub fn stretches(revolve: Revolve, leg: Leg, crossings: [Crossing]) -> List<Stretch> {
  landings = crossings.map(it => it.landing()).filter(tick => leg.start < tick < leg.end)
  var found = List<Stretch>()
  var start = leg.start
  for end in landings + [leg.end] {
    floor = revolve.rims.floor_at(leg.mark_at(start).radius)
    samples =
      sample_ticks(start, end).map(tick => Sample { tick, velocity: velocity(revolve, leg, tick) })
    found.push(Stretch { start, end, floor, samples })
    start = end
  }

  found
}

// Turns begin and end on tenths of a second, so taking the first and the last tick of each tenth
// catches the speed on both sides of a sudden start or stop.
fn sample_ticks(start: Tick, end: Tick) -> List<Tick> {
  var ticks = List<Tick>()
  for tick in start..end {
    is_outermost = tick == start or tick == end - 1
    if is_outermost or tick % tenth == 0 or (tick + 1) % tenth == 0 { ticks.push(tick) }
  }

  ticks
}

pub fn Stretch.top_speed(self) -> F64 { @samples.map(it => it.speed()).max() else 0.0 }

// How many meters the actor's feet cover.
pub fn Stretch.distance(self) -> F64 {
  var total = 0.0
  for i, sample in @samples {
    next = @samples.get(i + 1) else Sample { ..sample, tick: @end }
    total += (sample.speed() + next.speed()) / 2.0 * F64(next.tick - sample.tick)
  }

  total / F64(second)
}

pub fn Stretch.average_speed(self) -> F64 { @distance() * F64(second) / F64(@end - @start) }

// The ways that the actor faces, in order.
pub fn Stretch.headings(self) -> List<Text> {
  var found = List<Text>()
  for sample in @samples {
    if sample.speed() < standstill { continue }
    name = heading(sample.velocity)
    if found.last() != name { found.push(name) }
  }

  found
}
