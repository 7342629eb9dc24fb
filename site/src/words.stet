// How the page writes its figures.
import ./rules/contacts { Party }
import ./rules/doorways { LineUp }
import ./rules/operator { Call }
import ./rules/revolve { Floor }
import ./rules/route { Move }
import ./rules/scene { Actor }
import ./rules/scenery { Piece }
import ./rules/schedule { second }
import ./rules/spot { degree, full_circle }
import ./rules/turn { Turn, top_rate }

// Minutes and seconds, to the nearest tenth.
pub fn clock(tick: Int) -> Text {
  tenths = (tick * 10 + second / 2) / second
  "{tenths / 600}:{(tenths / 10 % 60).zero_pad(2)}.{tenths % 10}"
}

pub fn angle(amount: Int) -> Text {
  whole = (amount.abs() + degree / 2) / degree
  if whole == 0 { "0°" } else if amount > 0 { "↻ {whole}°" } else { "↺ {whole}°" }
}

pub fn seconds(ticks: Int) -> Text { "{(F64(ticks) / F64(second)).to_fixed(1)} s" }

// Spells out an angle that's a full circle or more.
pub fn circles(degrees: Int) -> Text? {
  if degrees < 360 { return none }
  whole = (degrees / 360).with_noun("circle", "circles")
  if degrees % 360 == 0 { whole } else { "{whole} + {degrees % 360}°" }
}

pub fn rpm(call: Call) -> Text {
  "{(F64(top_rate(call.cue)) * 60.0 / F64(full_circle)).to_fixed(2)} rpm"
}

pub fn speed(meters_a_second: F64) -> Text { "{meters_a_second.to_fixed(2)} m/s" }

pub fn edge_speed(centimeters_a_second: Int) -> Text {
  (meters, tenths, hundredths) =
    (centimeters_a_second / 100, centimeters_a_second / 10 % 10, centimeters_a_second % 10)
  "{meters}.{tenths}{hundredths} m/s"
}

pub fn frame_name(frame: Floor) -> Text {
  if frame == :stage { "the audience's view" } else { "the {frame.name}" }
}

pub fn turn_label(planned: Turn) -> Text {
  angle(planned.direction.sign * planned.degrees * degree)
}

pub fn move_label(move: Move) -> Text {
  match (move.mark, move.frame) {
    (none, :stage) => "Look still"
    (none, floor) => "Keep up with {floor.name}"
    (_, :stage) => "Walk (view)"
    (_, floor) => "Walk ({floor.name})"
  }
}

pub fn pair(line_up: LineUp, scenery: [Piece]) -> Text {
  other = line_up.other.map(it => "{scenery[it].name}") else "the audience"
  "{scenery[line_up.doorway].name} and {other}"
}

pub fn party(which: Party, actors: [Actor], scenery: [Piece]) -> Text {
  match which {
    :actor(i) => actors[i].name
    :piece(i) => scenery[i].name
  }
}

expect [0, 1234, 5996, 60000].map(clock) == ["0:00.0", "0:12.3", "1:00.0", "10:00.0"]
expect [0, 449_600_000, -720 * degree].map(angle) == ["0°", "↻ 450°", "↺ 720°"]

test "an edge's speed is written like any other" (centimeters_a_second: u32) {
  expect edge_speed(centimeters_a_second) == speed(F64(centimeters_a_second) / 100.0)
}
