// README.md's rule for doorways, worked out from where their posts stand. It shares no geometry
// with doorways.stet, and must be kept apart from it.
import ../testing/builders { floor_under, steady, turning }
import ../testing/drawn { DrawnRevolve }
import ./doorways
import ./revolve { Revolve }
import ./scenery { Piece, Width }
import ./schedule { Tick, last_tick }
import ./spot { Spot, degree }

// In millimeters.
const path_width = 500.0
const hair = 0.001

// An angle is in radians, and a distance in millimeters.
data Gap { bearing: F64, radius: F64, width: F64 }

fn Gap.posts(self) -> List<(F64, F64)> {
  (x, y) = (@bearing.cos(), @bearing.sin())
  [-@width / 2.0, @width / 2.0].map(aside => (@radius * x - aside * y, @radius * y + aside * x))
}

// The path heads toward the gap, and clears one post on each side.
fn Gap.lets_through(self, heading: F64, width: F64) -> Bool {
  if @radius * (heading - @bearing).cos() < 0.0 { return false }

  // With no room to spare it has to go in squarely, and the sums below are too coarse to tell.
  if @width == path_width { return (heading - @bearing).sin().abs() < 1e-12 }
  asides = @posts().map(((x, y)) => y * heading.cos() - x * heading.sin())
  room = width / 2.0 - 1e-9
  asides.any(it => it >= room) and asides.any(it => it <= -room)
}

// A path that fits can be swung until it brushes a post, so only these few need trying.
fn a_path_fits(gaps: [Gap], width: F64) -> Bool {
  var headings = gaps.map(it => it.bearing)
  for (x, y) in gaps.flat_map(it => it.posts()) {
    swing = (width / 2.0 / x.hypot(y)).asin()
    headings.extend([y.atan2(x) - swing, y.atan2(x) + swing])
  }

  both_ways = headings + headings.map(it => it + F64(180).to_radians())
  both_ways.any(heading => gaps.all(it => it.lets_through(heading, width)))
}

fn gap_of(piece: Piece, bearing: Int) -> Gap {
  Gap {
    bearing: (F64(bearing % (360 * degree)) / F64(degree)).to_radians(),
    radius: F64(piece.spot.radius),
    width: F64(piece.width),
  }
}

// `other` is none for the audience.
data Pair { doorway: Piece, other: Piece? }

// How far they are from facing the same way. A doorway at the very center faces both ways.
fn Pair.miss(self, apart: Int) -> Int {
  miss = min(apart.floor_mod(360 * degree), (-apart).floor_mod(360 * degree))
  is_central = @doorway.spot.radius == 0 or @other?.spot.radius == 0
  if is_central { min(miss, 180 * degree - miss) } else { miss }
}

fn Pair.is_in_line(self, apart: Int, width: F64) -> Bool {
  gap = gap_of(@doorway, apart)
  other = @other else return 2 * @miss(apart) <= degree or gap.lets_through(0.0, width)
  a_path_fits([gap, gap_of(other, 0)], width)
}

fn bearing_at(piece: Piece, revolve: Revolve, tick: Tick) -> Int {
  piece.spot.bearing + revolve.angle(floor_under(piece.spot, revolve.rims), tick)
}

fn Pair.apart(self, revolve: Revolve, tick: Tick) -> Int {
  bearing_at(@doorway, revolve, tick) - (@other.map(it => bearing_at(it, revolve, tick)) else 0)
}

// A pair is at its best and its worst at right angles, so these show what happens between ticks.
fn right_angles_between(from: Int, to: Int) -> List<Int> {
  (low, high, right) = (min(from, to), max(from, to), 90 * degree)
  var passed = List<Int>()
  for count in low.floor_div(right) + 1..high.ceil_div(right) { passed.push(count * right) }
  if from < to { passed } else { passed.reversed() }
}

data Spell { opens: Tick, best: Tick, closes: Tick? }

fn Pair.spells(self, revolve: Revolve, width: F64) -> List<Spell> {
  var spells = List<Spell>(), ticks = List<Tick>(), was_in_line = false
  for tick in 0..=min(max(revolve.disk_turns.end(), revolve.ring_turns.end()) + 5, last_tick) {
    now = @apart(revolve, tick)
    for apart in right_angles_between(@apart(revolve, max(tick - 1, 0)), now) + [now] {
      is_in_line = @is_in_line(apart, width)
      if is_in_line and apart == now { ticks.push(tick) }
      if was_in_line and not is_in_line {
        // A spell that falls between two ticks is given at the later one.
        if ticks.is_empty() { ticks.push(tick) }
        spells.push(@spell_over(revolve, ticks))
        ticks.clear()
      }

      was_in_line = is_in_line
    }
  }

  if was_in_line {
    spells.push(Spell { ..@spell_over(revolve, ticks), closes: none })
  }

  spells
}

fn Pair.spell_over(self, revolve: Revolve, ticks: [Tick]) -> Spell {
  best = ticks.min_by(tick => (@miss(@apart(revolve, tick)), tick)) else panic("it has a tick")
  Spell { opens: ticks[0], best, closes: ticks.last() }
}

fn compare(revolve: Revolve, scenery: [Piece]) {
  found = doorways.find(revolve, scenery)
  expect found.map(it => it.best) == found.map(it => it.best).sorted()

  var accounted_for = 0
  for position, doorway in scenery {
    var others: List<Size?> = [none]
    for later in position + 1..scenery.size { others.push(later) }
    for other in others {
      pair = Pair { doorway, other: other.map(it => scenery[it]) }
      far_floor = pair.other.map(it => floor_under(it.spot, revolve.rims)) else :stage
      if floor_under(doorway.spot, revolve.rims) == far_floor { continue }
      listed = found
        .filter(it => it.doorway == position and it.other == other)
        .map(it => Spell { opens: it.opens, best: it.best, closes: it.closes })

      // Rounding may settle a fit that's within a hair either way.
      fitted = [path_width, path_width - hair, path_width + hair].first_where(
        width => listed == pair.spells(revolve, width)
      )
      expect listed == pair.spells(revolve, fitted else path_width)
      accounted_for += listed.size
    }
  }

  expect accounted_for == found.size
}

fn doorway(spot: Spot, width: Width) -> Piece {
  Piece { name: "Door", kind: :doorway, spot, width }
}

// A share of the way across a floor, in thousandths.
type Share = Int where 0 <= it <= 1000
type Whole = Int where 0 <= it < 360

data DrawnDoorway { share: Share, degrees: Whole, width: Width }

fn DrawnDoorway.between(self, inner: Int, outer: Int) -> Piece {
  doorway(Spot.at(inner + (outer - inner) * @share / 1000, @degrees), @width)
}

test "doorways line up just when the path fits, in drawn scenes" (
  drawn: DrawnRevolve,
  on_disk: DrawnDoorway,
  on_ring: DrawnDoorway,
  anywhere: Spot,
  width: Width,
) {
  set_time_limit(120s)
  compare(drawn.revolve(), [
    on_ring.between(drawn.rims.disk + 1, drawn.rims.ring),
    on_disk.between(0, drawn.rims.disk),
    doorway(anywhere, width),
  ])
}

test "doorways line up just when the path fits, at the extremes of width and place" {
  set_time_limit(120s)
  revolve = turning(disk: [steady(0, 2, 400)], ring: [steady(2, 3, 3600)])
  widths = [300, 450, 500, 550, 1000, 6000]
  for near in widths {
    for far in widths {
      for inner in [0, 50, 3000] {
        for outer in [3001, 5000, 6500] {
          compare(revolve, [doorway(Spot.at(inner, 270), near), doorway(Spot.at(outer, 0), far)])
        }
      }
    }
  }
}

test "doorways line up just when the path fits, over the longest scene" {
  set_time_limit(120s)
  revolve = turning(disk: [steady(0, 600, 3600)], ring: [steady(0, 90, 7), steady(300, 600, -3600)])
  compare(revolve, [doorway(Spot.at(2000, 0), 1000), doorway(Spot.at(4000, 90), 1000)])
}
