// Works out how an actor has to walk: what their own feet must add to what the floor gives them.
import ./crossings { Crossing }
import ./revolve { Floor, Revolve }
import ./route { Leg, Route }
import ./schedule { Tick, second, tenth }
import ./spot { Vector, degree, to_radians }

// Anything slower, in meters a second, would be shown as 0.00.
pub const standstill = 0.005

// Stage left and stage right are as the actors see them. These go clockwise from the audience.
const headings: List<Text> = [
  "downstage", "down right", "stage right", "up right", "upstage", "up left", "stage left",
  "down left",
]

// The bounds fall between hundredths, so two speeds that are shown alike get the same name.
pub table Gait | label: Str   | fastest: F64 {
  still        | "Standing"   | standstill
  stroll       | "Stroll"     | 0.895
  walk         | "Walk"       | 1.495
  brisk        | "Brisk walk" | 2.095
  run          | "Run"        | 3.995
  impossible   | "Too fast"   | F64.infinity()
}

pub fn Gait.at(speed: F64) -> Gait {
  Gait.all.first_where(gait => speed < gait.fastest) else :impossible
}

pub fn heading(velocity: Vector) -> Text {
  eighth = 45 * degree
  headings[(velocity.spot().bearing + eighth / 2) / eighth % 8]
}

// The actor's velocity over the floor beneath them, in meters a second. Its direction is as the
// audience sees it.
pub fn velocity_on(route: Route, tick: Tick) -> Vector {
  leg = route.leg_at(tick) else return Vector {}
  slip = route.revolve.rate(leg.frame, tick) - route.revolve.rate(route.floor_at(tick), tick)
  velocity(route.revolve, leg, tick, to_radians(slip))
}

// `spin` is how many radians the leg's frame gains on the floor underfoot, in this tick.
fn velocity(revolve: Revolve, leg: Leg, tick: Tick, spin: F64) -> Vector {
  sweep = leg.mark_at(tick).turned(90 * degree).vector() * spin
  (leg.stride() + sweep).turned(revolve.angle(leg.frame, tick)) * F64(second)
}

pub data Sample { tick: Tick, velocity: Vector }

pub fn Sample.speed(self) -> F64 { @velocity.length() }

// A part of a leg that's all on one floor. The walk has to change at each edge, so each has its own
// figures. `distance` is how many meters the actor's feet cover.
pub data Stretch {
  start: Tick,
  end: Tick,
  floor: Floor,
  top_speed: F64,
  distance: F64,
  samples: List<Sample>,
} where start < end

// `crossings` may include those of the actor's other legs.
pub fn stretches(revolve: Revolve, leg: Leg, crossings: [Crossing]) -> List<Stretch> {
  landings = crossings.map(it => it.landing()).filter(tick => leg.start < tick < leg.end)
  var found = List<Stretch>()
  var start = leg.start
  for end in landings + [leg.end] {
    found.push(measure(revolve, leg, start, end))
    start = end
  }

  found
}

// A speed can peak at any tick, so this looks at them all. It works in the leg's own frame, which
// saves the sines and cosines that `velocity` needs.
fn measure(revolve: Revolve, leg: Leg, start: Tick, end: Tick) -> Stretch {
  floor = revolve.rims.floor_at(leg.mark_at(start).radius)
  frame_rates = revolve.rates(leg.frame, start, end)
  floor_rates = revolve.rates(floor, start, end)
  spins = List.filled_by(end - start, i => to_radians(frame_rates[i] - floor_rates[i]))
  (from, stride) = (leg.from.vector(), leg.stride())
  var longest = 0.0, distance = 0.0
  for i, spin in spins {
    walked = F64(start + i - leg.start)
    (x, y) = (from.x + stride.x * walked, from.y + stride.y * walked)
    step = Vector { x: stride.x - y * spin, y: stride.y + x * spin }.length()
    longest = max(longest, step)
    distance += step
  }

  samples = sample_ticks(start, end)
    .map(tick => Sample { tick, velocity: velocity(revolve, leg, tick, spins[tick - start]) })
  Stretch { start, end, floor, top_speed: longest * F64(second), distance, samples }
}

// The samples give the headings and the drawings. Turns usually begin and end on tenths of a
// second, so the first and the last tick of each tenth show both sides of a sudden start or stop.
fn sample_ticks(start: Tick, end: Tick) -> List<Tick> {
  var ticks = List<Tick>()
  for tick in start..end {
    is_outermost = tick == start or tick == end - 1
    if is_outermost or tick % tenth == 0 or (tick + 1) % tenth == 0 { ticks.push(tick) }
  }

  ticks
}

pub fn Stretch.average_speed(self) -> F64 { @distance * F64(second) / F64(@end - @start) }

// The ways that the actor faces, in order.
pub fn Stretch.headings(self) -> List<Text> {
  var found = List<Text>()
  for sample in @samples {
    if sample.speed() < standstill { continue }
    name = heading(sample.velocity)
    if found.last() != name { found.push(name) }
  }

  found
}
