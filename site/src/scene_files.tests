import json
import ./rules/contacts
import ./rules/doorways
import ./rules/operator
import ./sheet_rows
import ./testing/builders { cast_of }

// People have kept files like this one, so it's written out and not made by today's code.
const sample = """
  \{"title":"Kept","limit":50,"revolve":\{"rims":\{"disk":3000,"ring":5000},
  "disk_turns":\{"cues":[\{"start":0,"length":500,
  "what":\{"direction":"counterclockwise","degrees":450,"ease_in":100,"ease_out":100}}]},
  "ring_turns":\{"cues":[]}},
  "scenery":[\{"name":"Door","kind":"doorway","spot":\{"radius":2000,"bearing":90000000},
  "width":1000,"swivel":0}],
  "actors":[\{"name":"Ann","costume":"sky","opening":\{"radius":6000,"bearing":0},
  "moves":\{"cues":[\{"start":0,"length":100,"what":\{"frame":"stage"}},
  \{"start":100,"length":400,"what":\{"frame":"disk","mark":\{"radius":2000,"bearing":0}}}]}}]}
  """

// How many rows each sheet has.
fn rows_from(text: Str) -> List<Int>? {
  scene = try json.try_decode<Scene>(text)
  cast = cast_of(scene)
  found = contacts.find(scene.revolve, cast, scene.scenery)
  [
    operator.calls(scene.revolve).map(it => sheet_rows.cue_row(it, scene.revolve)).size,
    sheet_rows.walk_rows(cast).size,
    sheet_rows.step_rows(cast).size,
    sheet_rows.doorway_rows(doorways.find(scene.revolve, scene.scenery), scene.scenery).size,
    sheet_rows.contact_rows(found, scene.actors, scene.scenery).size,
  ]
}

expect rows_from(sample) == some([1, 4, 2, 2, 0])

test "a file with any number changed is refused, or else gives all five sheets" {
  wrong = each("-1", "0", "1", "3000", "59500", "60000", "359999999", "9223372036854775807", "1.5")
  for at in 1..sample.size {
    if sample[at - 1] != ':' or not sample[at].is_digit() { continue }
    end = sample.bytes.skip(at, ascii_set("0123456789"))
    rows = rows_from("{sample[..at]}{wrong}{sample[end..]}") else continue

    // No number takes away the turn, or either move.
    expect rows[0] == 1 and rows[1] >= 2
  }
}

test "nobody sits or embraces in a file from before there was a box for it" {
  ann = json.decode<Scene>(sample).actors[0]
  expect not ann.means_contact and ann.moves.cues.all(it => not it.what.means_contact)
}
