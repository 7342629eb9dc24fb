fn turn(degrees: Degrees, ease_in: Ease, ease_out: Ease) -> Cue<Turn> {
  Cue { start: 100, length: 1000, what: Turn { direction: :clockwise, degrees, ease_in, ease_out } }
}

test "a turn with no easing has one speed" {
  expect progress(turn(450, 0, 0), 300) == 90 * degree
  expect progress(turn(450, 0, 0), 1100) == 450 * degree
  expect top_rate(turn(450, 0, 0)) == 45 * degree
}

test "a gentle start and stop each go at half of the top speed, on average" {
  cue = turn(70, 200, 400)
  expect top_rate(cue) == 10 * degree
  expect [200, 300, 700, 900].map(tick => progress(cue, tick))
    == [2_500_000, 10 * degree, 50 * degree, 65 * degree]
}

expect shape_of(turn(90, 1500, 500)) == Shape { rise: 750, fall: 250, length: 1000 }

test "turns add up, past a full circle and back" {
  var turns = Schedule<Turn>.new()
  _ = turns.add(turn(810, 100, 100))
  _ = turns.add(Cue {
    start: 2000,
    length: 500,
    what: Turn { direction: :counterclockwise, degrees: 900 },
  })

  expect [0, 600, 1500, 2250, 9000].map(tick => angle_after(turns, tick) / degree)
    == [0, 405, 810, 360, -90]
}

// Up to a minute, which is longer than the gentlest start and stop together.
type Lasting = Length where it <= 60 * second

test "a turn gathers speed evenly, runs steadily and slows evenly" (
  planned: Turn,
  length: Lasting,
) {
  cue = Cue { start: 0, length, what: planned }
  asked = max(planned.ease_in + planned.ease_out, length)
  (rise, fall) = (planned.ease_in * length / asked, planned.ease_out * length / asked)

  // Each tick's speed at its middle, as a share of the top speed.
  shares = List.filled_by(length, tick => {
    if tick < rise { return (F64(tick) + 0.5) / F64(rise) }
    if tick >= length - fall { (F64(length - tick) - 0.5) / F64(fall) } else { 1.0 }
  })

  var total = 0.0
  for share in shares { total += share }
  top = F64(planned.degrees * degree) / total
  expect F64(top_rate(cue)).is_near(top * F64(second), 2.0)
  for tick, share in shares {
    expect F64(progress(cue, tick + 1) - progress(cue, tick)).is_near(top * share, 2.0)
  }
}
