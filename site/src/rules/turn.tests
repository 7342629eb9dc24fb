fn turn(degrees: Degrees, ease_in: Ease, ease_out: Ease) -> Cue<Turn> {
  Cue { start: 100, length: 1000, what: Turn { direction: :clockwise, degrees, ease_in, ease_out } }
}

test "a turn with no easing has one speed" {
  expect progress(turn(450, 0, 0), 300) == 90 * degree
  expect progress(turn(450, 0, 0), 1100) == 450 * degree
  expect top_rate(turn(450, 0, 0)) == 45 * degree
}

test "a gentle start and stop each go at half of the top speed, on average" {
  cue = turn(70, 200, 400)
  expect top_rate(cue) == 10 * degree
  expect [200, 300, 700, 900].map(tick => progress(cue, tick))
    == [2_500_000, 10 * degree, 50 * degree, 65 * degree]
}

expect shape_of(turn(90, 1500, 500)) == Shape { rise: 750, fall: 250, length: 1000 }

test "turns add up, past a full circle and back" {
  var turns = Schedule<Turn>.new()
  _ = turns.add(turn(810, 100, 100))
  _ = turns.add(Cue {
    start: 2000,
    length: 500,
    what: Turn { direction: :counterclockwise, degrees: 900 },
  })

  expect [0, 600, 1500, 2250, 9000].map(tick => angle_after(turns, tick) / degree)
    == [0, 405, 810, 360, -90]
}
