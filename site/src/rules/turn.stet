// A turn gathers speed evenly, runs at a steady speed, and then slows evenly to a stop.
import json { Json }
import ./schedule { Cue, Length, Schedule, Tick, last_tick, most_cues, second }
import ./spot { degree }

pub table Direction | label: Str         | sign: Int {
  clockwise         | "Clockwise"        | 1
  counterclockwise  | "Counterclockwise" | -1
}

pub const most_degrees = 3600
pub const longest_ease = 20 * second

pub type Degrees = Int where 1 <= it <= most_degrees
pub type Ease = Int where 0 <= it <= longest_ease
type Sweep = Int where 0 <= it <= most_degrees * degree

// `degrees` is how far the floor travels, and not where it ends up.
pub data Turn { direction: Direction, degrees: Degrees, ease_in: Ease = 0, ease_out: Ease = 0 }
pub Turn is Json

// A turn's speed, drawn against time, is a trapezoid. It rises, stays level and then falls.
pub data Shape { rise: Ease, fall: Ease, length: Length } where rise + fall <= length

// If a turn is too short for the start and the stop that were asked for, they share it in
// proportion.
pub fn shape_of(cue: Cue<Turn>) -> Shape {
  (rise, fall, length) = (cue.what.ease_in, cue.what.ease_out, cue.length)
  if rise + fall <= length { return Shape { rise, fall, length } }
  Shape { rise: rise * length / (rise + fall), fall: fall * length / (rise + fall), length }
}

// The sum of the two parallel sides.
fn Shape.sides(self) -> Int { 2 * @length - @rise - @fall }

// The area up to a moment, if the trapezoid's height is twice `scale`.
fn Shape.area_until(self, elapsed: Tick, scale: Sweep) -> Int {
  require elapsed <= @length
  claim 0 <= result <= scale * @sides()

  left = @length - elapsed
  if elapsed < @rise { return ramp_area(elapsed, @rise, scale) }
  if left < @fall { return scale * @sides() - ramp_area(left, @fall, scale) }
  scale * (2 * elapsed - @rise)
}

fn ramp_area(elapsed: Ease, ease: Ease, scale: Sweep) -> Int {
  require ease > 0
  claim if elapsed <= ease { 0 <= result <= scale * ease }

  scale * elapsed * elapsed / ease
}

// How far a turn has gone by this tick, whichever its direction.
pub fn progress(cue: Cue<Turn>, tick: Tick) -> Int {
  claim if tick <= cue.start { result == 0 }
  claim if tick >= cue.end() { result == cue.what.degrees * degree }
  claim 0 <= result <= cue.what.degrees * degree
  claim never panics

  whole = cue.what.degrees * degree
  if tick <= cue.start { return 0 }
  if tick >= cue.end() { return whole }
  shape = shape_of(cue)
  shape.area_until(tick - cue.start, whole) / shape.sides()
}

// The angle that a turn covers in a second, at its fastest.
pub fn top_rate(cue: Cue<Turn>) -> Int {
  2 * cue.what.degrees * degree * second / shape_of(cue).sides()
}

// How far clockwise these turns have taken a floor. It's never reduced to less than a circle.
pub fn angle_after(turns: Schedule<Turn>, tick: Tick) -> Int {
  // The sum can't overflow, so no claim that uses an angle has to assume that there is one.
  claim never panics
  claim result.abs() <= most_cues * most_degrees * degree

  proof turns.is_not_long()
  turns.cues.sum(cue => cue.what.direction.sign * progress(cue, tick))
}

// How far clockwise a floor goes in each tick from `start` until `end`. It's quicker than asking
// for each angle, since it only looks at the turn that's under way.
pub fn rates_between(turns: Schedule<Turn>, start: Tick, end: Tick) -> List<Int> {
  require start <= end
  claim result.size == end - start
  claim every tick in start..end {
    result[tick - start] == angle_after(turns, tick + 1) - angle_after(turns, tick)
  }

  var rates = List.filled(end - start, 0)
  for done, cue in turns.cues {
    invariant every i, rate in rates { rate == turns.cues[..done].sum(it => gain(it, start + i)) }

    for tick in max(start, cue.start)..min(end, cue.end()) {
      rates[tick - start] += cue.what.direction.sign
        * (progress(cue, tick + 1) - progress(cue, tick))
    }
  }

  prove every tick in start..end {
    rates[tick - start] == angle_after(turns, tick + 1) - angle_after(turns, tick)
  } by {
    gains_add_up(turns, tick)
  }

  rates
}

spec fn gain(cue: Cue<Turn>, tick: Tick) -> Int {
  if tick == last_tick { return 0 }
  cue.what.direction.sign * (progress(cue, tick + 1) - progress(cue, tick))
}

proof fn gains_add_up(turns: Schedule<Turn>, tick: Tick) {
  require tick < last_tick
  claim turns.cues.sum(it => gain(it, tick))
    == angle_after(turns, tick + 1) - angle_after(turns, tick)
}

// A turn never goes backward, and never jumps. No tick covers more than twice the average.
pub proof fn goes_steadily(cue: Cue<Turn>, tick: Tick, next: Tick) {
  require next == tick + 1

  spec whole = cue.what.degrees * degree
  spec step = progress(cue, next) - progress(cue, tick)
  claim step >= 0 and (step - 1) * cue.length <= 2 * whole

  if cue.start <= tick < cue.end() {
    shape = shape_of(cue)
    after = shape.area_until(next - cue.start, whole)
    area_grows(shape, tick - cue.start, whole)
    prove progress(cue, next) == after / shape.sides()
    prove (step - 1) * shape.sides() <= 2 * whole and shape.sides() >= cue.length
  }
}

// While a turn is under way, its floor follows it alone. So by the end the floor has gone through
// every degree that was asked for, in the direction that was asked for.
pub proof fn is_never_shortened(turns: Schedule<Turn>, position: Size, tick: Tick) {
  require position < turns.cues.size

  spec cue = turns.cues[position]

  require cue.start <= tick <= cue.end()

  spec moved = angle_after(turns, tick) - angle_after(turns, cue.start)
  spec forward = if cue.what.direction == :clockwise { moved } else { -moved }
  claim forward == progress(cue, tick)
  claim if tick == cue.end() { forward == cue.what.degrees * degree }
}

// Whatever a turn is changed to, it sets off from where the earlier ones left its floor.
pub proof fn ends_as_changed(
  before: Schedule<Turn>,
  after: Schedule<Turn>,
  position: Size,
  turn: Turn,
) {
  require position < before.cues.size

  spec cue = before.cues[position]

  require after.cues == before.cues.with_item_at(position, Cue { ..cue, what: turn })

  claim angle_after(after, cue.end())
    == angle_after(before, cue.start) + turn.direction.sign * turn.degrees * degree
}

// A floor stays where a turn has left it, and isn't wound back to within a circle.
pub proof fn rests_between_turns(turns: Schedule<Turn>, since: Tick, until: Tick) {
  require since <= until, every cue in turns.cues { cue.end() <= since or until <= cue.start }
  claim angle_after(turns, until) == angle_after(turns, since)
}

proof fn area_grows(shape: Shape, elapsed: Tick, scale: Sweep) {
  require elapsed < shape.length
  claim shape.area_until(elapsed, scale) >= 0
  claim 0 <= shape.area_until(elapsed + 1, scale) - shape.area_until(elapsed, scale) <= 2 * scale

  left = shape.length - elapsed

  // The stop is the start run backward, so one lemma serves for both.
  if elapsed < shape.rise { ramp_grows(elapsed, shape.rise, scale) }
  if left <= shape.fall { ramp_grows(left - 1, shape.fall, scale) }
}

proof fn ramp_grows(elapsed: Ease, ease: Ease, scale: Sweep) {
  require elapsed < ease
  claim 0 <= ramp_area(elapsed + 1, ease, scale) - ramp_area(elapsed, ease, scale) <= 2 * scale
  claim 0 <= ramp_area(elapsed + 1, ease, scale) <= scale * ease
  claim ramp_area(ease, ease, scale) == scale * ease
}
