import json
import ../testing/builders { cast_of, contacts_in }

test "the examples read back as they were saved, and their scenery is clear of the edges" {
  for scene in all() {
    expect json.try_decode<Scene>(json.encode(scene)) == scene
    expect not scene.scenery.any(it => it.straddles_an_edge(scene.revolve.rims))
  }
}

test "the first scene has one flagged step to learn from" {
  expect cast_of(night_visitor()).map(it => it.flag_count()) == [0, 0, 1]
}

test "nobody touches anything in any example" {
  for scene in all() { expect contacts_in(scene) == [] }
}

test "Flo and Vic both cross the middle of the disk, one straight underfoot and one straight to the audience" {
  cast = cast_of(straight_or_curved())
  expect cast.map(it => it.route.legs[0].frame) == [:disk, :stage]
  for blocking in cast {
    leg = blocking.route.legs[0]
    expect leg.mark_at((leg.start + leg.end) / 2).radius == 0 and blocking.crossings.is_empty()
  }
}

expect [empty().length(), night_visitor().length()] == [30 * second, 50 * second]
