import json
import ./blocking { Blocking }

test "the examples read back as they were saved, and their scenery is clear of the edges" {
  for scene in all() {
    expect json.try_decode<Scene>(json.encode(scene)) == scene
    expect not scene.scenery.any(it => it.straddles_an_edge(scene.revolve.rims))
  }
}

test "the first scene has one flagged step to learn from" {
  scene = night_visitor()
  expect scene.actors.map(it => Blocking(it, scene.revolve, scene.limit).flag_count()) == [0, 0, 1]
}

expect [empty().length(), night_visitor().length()] == [30 * second, 50 * second]
