// How the page writes its figures.
import ./rules/schedule { second }
import ./rules/spot { degree }

// Minutes and seconds, to the nearest tenth.
pub fn clock(tick: Int) -> Text {
  tenths = (tick * 10 + second / 2) / second
  "{tenths / 600}:{(tenths / 10 % 60).zero_pad(2)}.{tenths % 10}"
}

pub fn angle(amount: Int) -> Text {
  whole = (amount.abs() + degree / 2) / degree
  if whole == 0 { "0°" } else if amount > 0 { "↻ {whole}°" } else { "↺ {whole}°" }
}

expect [0, 1234, 5996, 60000].map(clock) == ["0:00.0", "0:12.3", "1:00.0", "10:00.0"]
expect [0, 449_600_000, -720 * degree].map(angle) == ["0°", "↻ 450°", "↺ 720°"]
