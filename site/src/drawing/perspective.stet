// The stage as it looks from a seat in the middle of a raked house.
import math { pi }
import ../rules/scenery { Piece }
import ../rules/schedule { Tick, second }
import ../rules/spot { Radius, Spot, Vector, degree, to_meters }
import ./paths { units }

// The eye's place, in meters from the center of the revolve.
const eye_distance = 17.0
const eye_height = 5.5

const panel_width = 500
const strides_a_second = 0.95

pub type Paint = plaster | wood | trim | bark | leaves | iron | glow | bulb

// A flat part of a piece of scenery. Those that are `nearer` hide the others. `light` goes from 0
// for a part that's seen edge on, to 1 for one that faces the audience.
pub data Part { paint: Paint, outline: Text, nearer: F64, light: F64 = 1.0 }

pub fn scale_at(ground: Vector) -> F64 { eye_distance / (eye_distance - ground.y) }

// Where a point that's this high above the ground is in the picture. The center of the revolve is
// at 0, 0.
pub fn project(ground: Vector, height: F64 = 0.0) -> Vector {
  Vector { x: ground.x, y: eye_height - height } * scale_at(ground) - Vector { y: eye_height }
}

pub fn level_circle(middle: Vector, radius: Radius, height: F64 = 0.0) -> Text {
  rim = List.filled_by(60, i => project(middle + Spot.at(radius, i * 6).vector(), height))
  paths.line(rim) + "z"
}

pub fn spokes(inner: Radius, outer: Radius, angle: Int) -> Text {
  var lines = ""
  for degrees in 0..360 by 15 {
    ends = [inner, outer].map(radius => Spot.at(radius, degrees).turned(angle).vector())
    lines.add(paths.line(ends.map(end => project(end))))
  }

  lines
}

// `spot` is where the floor has carried the piece to.
pub fn parts(piece: Piece, spot: Spot) -> List<Part> {
  (middle, height, width) = (spot.vector(), to_meters(piece.kind.height), to_meters(piece.width))
  half = Vector { x: width / 2.0 }.turned(spot.bearing + piece.swivel * degree)
  shapes: List<(Paint, Text)> = match piece.kind {
    :wall => return panels(middle - half, middle + half, height, piece.width.ceil_div(panel_width))
    :doorway => [(:trim, upright(middle - half, middle + half, height))]
    :bench => bench(middle, half, to_meters(piece.depth()), height)
    :table => [
      (:bark, post(middle, height)),
      (:wood, level_circle(middle, piece.width / 2, height)),
    ]
    :tree => [
      (:bark, post(middle, height - 0.5)),
      (:leaves, crown(middle, height - 0.5, width / 2.0)),
    ]
    :lamp => [
      (:iron, post(middle, height)),
      (:glow, ball(middle, height, width * 1.6)),
      (:bulb, ball(middle, height, width / 3.0)),
    ]
  }

  shapes.map(((paint, outline)) => Part { paint, outline, nearer: middle.y })
}

// A wall is cut into panels, so that someone can be in front of one end and behind the other.
fn panels(from: Vector, to: Vector, height: F64, count: Int) -> List<Part> {
  step = (to - from) / F64(count)
  List.filled_by(count, i => {
    start = from + step * F64(i)
    outline = upright(start, start + step, height) + "z"
    Part {
      paint: :plaster,
      outline,
      nearer: start.y + step.y / 2.0,
      light: step.x.abs() / step.length(),
    }
  })
}

fn bench(middle: Vector, half: Vector, depth: F64, height: F64) -> List<(Paint, Text)> {
  back = half.turned(90 * degree) * (depth / 2.0 / half.length())
  corners = [middle - half - back, middle + half - back, middle + half + back, middle - half + back]
  legs = corners.map(corner => post(corner, height)).join("")
  [(:iron, legs), (:wood, paths.line(corners.map(corner => project(corner, height))) + "z")]
}

fn crown(ground: Vector, height: F64, radius: F64) -> Text {
  aside = Vector { x: radius * 0.55 }
  lower = ball(ground - aside, height, radius * 0.75) + ball(ground + aside, height, radius * 0.75)
  lower + ball(ground, height + radius * 0.7, radius * 0.85)
}

fn upright(from: Vector, to: Vector, height: F64) -> Text {
  paths.line([project(from), project(from, height), project(to, height), project(to)])
}

fn post(ground: Vector, height: F64) -> Text {
  paths.line([project(ground), project(ground, height)])
}

fn ball(ground: Vector, height: F64, radius: F64) -> Text {
  (middle, r) = (project(ground, height), units(radius * scale_at(ground)))
  "M{units(middle.x)} {units(middle.y)}m{-r} 0a{r} {r} 0 0 0 {2.0 * r} 0a{r} {r} 0 0 0 {-2.0 * r} 0"
}

// The legs and the arms of a figure whose feet are at 0, 0. The faster they walk, the wider these
// swing.
pub fn limbs(velocity: Vector, tick: Tick) -> Text {
  phase = F64(tick) / F64(second) * strides_a_second * 2.0 * pi
  stride = velocity * (phase.sin() * 0.55 / (velocity.length() + 0.8))
  swing = Vector { x: stride.x, y: stride.y * eye_height / eye_distance }
  var lines = ""
  for side in [-1.0, 1.0] {
    foot = Vector { x: 0.08 * side, y: -0.05 } + swing * side
    hand = Vector { x: 0.22 * side, y: -0.85 } - swing * (1.1 * side)
    lines.add(paths.line([Vector { x: 0.08 * side, y: -0.88 }, foot]))
    lines.add(paths.line([Vector { x: 0.17 * side, y: -1.36 }, hand]))
  }

  lines
}
