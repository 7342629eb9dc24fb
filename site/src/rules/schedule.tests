fn cue(name: Char, start: Tick, length: Length) -> Cue<Char> { Cue { start, length, what: name } }

fn schedule_of(cues: [Cue<Char>]) -> Schedule<Char> {
  var schedule = Schedule<Char>.new()
  for each_cue in cues { _ = schedule.add(each_cue) }
  schedule
}

test "cues are kept in order of time" {
  schedule = schedule_of([cue('b', 500, 100), cue('a', 0, 100)])
  expect schedule.cues == [cue('a', 0, 100), cue('b', 500, 100)]
  expect schedule.end() == 600
}

test "a cue waits for one that's under way, or that starts at the same moment" {
  schedule = schedule_of([cue('a', 100, 300), cue('b', each(100, 399, 400), 100)])
  expect schedule.cues == [cue('a', 100, 300), cue('b', 400, 100)]
}

test "a longer cue pushes back only those that it runs into" {
  var schedule = schedule_of([cue('a', 0, 100), cue('b', 200, 100), cue('c', 900, 100)])
  expect schedule.replace(0, cue('a', 0, 450)) == 0
  expect schedule.cues == [cue('a', 0, 450), cue('b', 450, 100), cue('c', 900, 100)]
}

test "a cue can be moved past another" {
  var schedule = schedule_of([cue('a', 0, 100), cue('b', 200, 100)])
  expect schedule.replace(0, cue('a', 700, 100)) == 1
  expect schedule.cues == [cue('b', 200, 100), cue('a', 700, 100)]
}

test "no cue is pushed past the last tick" {
  var schedule = schedule_of([cue('z', last_tick - 100, 100)])
  expect schedule.add(cue('y', last_tick - 200, 101)) fails OutOfTime {}
  expect schedule.add(cue('y', last_tick - 200, 100)) == 0
}
