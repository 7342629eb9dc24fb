// Where actors' names go. Two who are in contact get a line each, clear of both their heads, so it
// doesn't matter how wide the names are. The lines go by the cast's order, since going by place
// would swap them to and fro as two people walk side by side.
import ../rules/spot { Spot, Vector }
import ./paths { plan_reach, units }
import ./perspective

// Where the audience sees the other of the two, and whether they're later in the cast.
pub data Partner { spot: Spot, is_later: Bool }

// These are in the drawings' units. A line is deep enough for the font in its view's style sheet.
const over_token = 42.0
const plan_line = 56.0
const over_figure = 188.0
const house_line = 38.0

// This leaves room for the word "start" under an actor who's selected.
const under_token = 132.0

// The `y` of a name, from its actor's token at `place`. If two lines would run off the top of the
// plan, they go under the tokens.
pub fn on_plan(place: Vector, partner: Partner?, camera: Int) -> F64 {
  other = partner else return -over_token
  (own_y, other_y) = (units(place.y), units(other.spot.turned(-camera).vector().y))
  above = min(own_y, other_y) - over_token - plan_line
  first_line = if above - plan_line >= -plan_reach {
    above
  } else {
    max(own_y, other_y) + under_token
  }

  (first_line + (if other.is_later { 0.0 } else { plan_line }) - own_y).round_to(1)
}

// The `y` of a name, from its actor's feet and at their scale.
pub fn in_house(ground: Vector, partner: Partner?) -> F64 {
  other = partner else return -over_figure
  scale = perspective.scale_at(ground)
  rise = max(baseline(ground) - baseline(other.spot.vector()), 0.0) / scale
  (-over_figure - rise - (if other.is_later { house_line } else { 0.0 })).round_to(1)
}

// Where a name is in the whole picture, when it's by itself.
fn baseline(ground: Vector) -> F64 {
  units(perspective.project(ground).y) - over_figure * perspective.scale_at(ground)
}
