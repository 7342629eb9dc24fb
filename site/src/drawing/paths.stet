// Writes SVG paths. Points are given in meters, and the drawings' units are centimeters.
import ../rules/spot { Vector }

// How far a plan sees from the center, which takes in the front row.
pub const plan_reach = 700.0

pub fn units(meters: F64) -> F64 { (meters * 100.0).round_to(1) + 0.0 }

// A size in millimeters, in the drawings' units.
pub fn size(millimeters: Int) -> F64 { F64(millimeters) / 10.0 }

pub fn line(points: [Vector]) -> Text {
  if points.is_empty() { return "" }
  "M" + points.map(point => "{units(point.x)} {units(point.y)}").join("L")
}

expect line([Vector { x: -1e-9, y: 2.0 }, Vector { x: 0.1234 }]) == "M0 200L12.3 0"
