// The rows of the five sheets, in the words that they're printed in.
import fields { Fields }
import ./rules/blocking { Blocking }
import ./rules/contacts { Contact }
import ./rules/crossings { Crossing }
import ./rules/doorways { LineUp }
import ./rules/operator { Call }
import ./rules/pace { Gait, Stretch }
import ./rules/revolve { Revolve }
import ./rules/scene { Actor }
import ./rules/scenery { Piece }
import ./rules/spot { degree }
import ./rules/standing { Warning }
import ./rules/turn { shape_of }
import ./words

pub data CueRow {
  tick: Int,
  cue: Text,
  floor: Text,
  turn: Text,
  build: Text,
  top: Text,
  slow: Text,
  stop: Text,
  notch: Text,
}

pub CueRow is Fields

pub data WalkRow {
  id: Text,
  tick: Int,
  actor: Text,
  move: Text,
  floor: Text,
  facing: Text,
  distance: Text,
  average: Text,
  top: Text,
  gait: Gait,
}

pub WalkRow is Fields

pub data StepRow { id: Text, tick: Int, actor: Text, step: Text, speed: Text, is_flagged: Bool }
pub StepRow is Fields

pub data WarningRow { id: Text, tick: Int, until: Text, actor: Text, edge: Text, speed: Text }
pub WarningRow is Fields

pub data DoorwayRow { id: Text, tick: Int, pair: Text, opens: Text, closes: Text, lasts: Text }
pub DoorwayRow is Fields

pub data ContactRow { id: Text, tick: Int, until: Text, actor: Text, other: Text, is_meant: Bool }
pub ContactRow is Fields

pub fn cue_row(call: Call, revolve: Revolve) -> CueRow {
  (cue, shape) = (call.cue, shape_of(call.cue))
  circles = words.circles(cue.what.degrees).map(it => " ({it})") else ""
  CueRow {
    tick: cue.start,
    cue: "Q{call.number}",
    floor: call.drive.label,
    turn: "{cue.what.direction.label} {cue.what.degrees}°{circles}",
    build: if shape.rise == 0 { "At once" } else { words.seconds(shape.rise) },
    top: words.rpm(call),
    slow: if shape.fall == 0 { "Dead stop" } else { words.clock(cue.end() - shape.fall) },
    stop: words.clock(cue.end()),
    notch: "{(revolve.angle(call.drive.floor, cue.end()) / degree).floor_mod(360)}°",
  }
}

pub fn walk_rows(blockings: [Blocking]) -> List<WalkRow> {
  var rows = List<WalkRow>()
  for actor, blocking in blockings {
    for move, stretches in blocking.stretches {
      for stretch in stretches {
        rows.push(walk_row("{actor} {stretch.start}", blocking, move, stretch))
      }
    }
  }

  rows.sorted_by(row => row.tick)
}

fn walk_row(id: Str, blocking: Blocking, move: Size, stretch: Stretch) -> WalkRow {
  WalkRow {
    id,
    tick: stretch.start,
    actor: blocking.actor.name,
    move: words.move_label(blocking.actor.moves.cues[move].what),
    floor: stretch.floor.name,
    facing: facing(stretch.headings()),
    distance: "{stretch.distance.to_fixed(1)} m in {words.seconds(stretch.end - stretch.start)}",
    average: words.speed(stretch.average_speed()),
    top: words.speed(stretch.top_speed),
    gait: Gait.at(stretch.top_speed),
  }
}

fn facing(headings: [Text]) -> Text {
  match headings.size {
    0 => "any way"
    1..=3 => headings.join(" → ")
    else => "{headings[0]} → {headings[1]} … {headings[headings.size - 1]}"
  }
}

pub fn step_rows(blockings: [Blocking]) -> List<StepRow> {
  // Each step has one row, with its own time, actor, direction, speed and flag.
  claim is_permutation(result.map(unnumbered), blockings.flat_map(rows_due))
  claim every i in 1..result.size { result[i - 1].tick <= result[i].tick }

  var rows = List<StepRow>()
  for actor, blocking in blockings {
    invariant rows.map(unnumbered) == blockings[..actor].flat_map(rows_due)

    spec earlier = rows.map(unnumbered)
    for i, crossing in blocking.crossings {
      invariant rows.map(unnumbered) == earlier + rows_due(blocking)[..i]

      rows.push(StepRow {
        id: "{rows.size}",
        tick: crossing.landing(),
        actor: blocking.actor.name,
        step: "{crossing.from().name} → {crossing.onto().name}",
        speed: words.edge_speed(crossing.speed),
        is_flagged: crossing.is_flagged,
      })
    }
  }

  rows.sorted_by(row => row.tick)
}

// A step's row, without the id that only the table sees.
spec data Printed { tick: Int, actor: Text, step: Text, speed: Text, is_flagged: Bool }

spec fn unnumbered(row: StepRow) -> Printed {
  Printed {
    tick: row.tick,
    actor: row.actor,
    step: row.step,
    speed: row.speed,
    is_flagged: row.is_flagged,
  }
}

spec fn rows_due(blocking: Blocking) -> List<Printed> {
  blocking.crossings.map(crossing => row_due(blocking, crossing))
}

spec fn row_due(blocking: Blocking, crossing: Crossing) -> Printed {
  Printed {
    tick: crossing.tick + 1,
    actor: blocking.actor.name,
    step: match (crossing.edge, crossing.is_inward) {
      (:disk, true) => "ring → disk"
      (:disk, false) => "disk → ring"
      (:ring, true) => "stage → ring"
      (:ring, false) => "ring → stage"
    },
    speed: "{crossing.speed / 100}.{crossing.speed / 10 % 10}{crossing.speed % 10} m/s",
    is_flagged: crossing.is_flagged,
  }
}

pub fn warning_row(warning: Warning, actors: [Actor]) -> WarningRow {
  WarningRow {
    id: "{warning.actor} {warning.start}",
    tick: warning.start,
    until: words.clock(warning.end),
    actor: actors[warning.actor].name,
    edge: "the {warning.edge.name}'s edge",
    speed: words.edge_speed(warning.speed),
  }
}

pub fn doorway_rows(line_ups: [LineUp], scenery: [Piece]) -> List<DoorwayRow> {
  List.filled_by(line_ups.size, i => {
    line_up = line_ups[i]
    DoorwayRow {
      id: "{i}",
      tick: line_up.best,
      pair: words.pair(line_up, scenery),
      opens: words.clock(line_up.opens),
      closes: line_up.closes.map(it => words.clock(it)) else "The end",
      lasts: line_up.closes.map(it => words.seconds(it - line_up.opens)) else "They stay in line",
    }
  })
}

pub fn contact_rows(contacts: [Contact], actors: [Actor], scenery: [Piece]) -> List<ContactRow> {
  // Each contact has one row, in the same order, with its own times, names and verdict.
  claim result.size == contacts.size
  claim every i, row in result {
    Contact { pair, spell, is_meant } = contacts[i]
    row.tick == spell.start
      and row.until == (if spell.end is some(end) { words.clock(end) } else { "The end" })
      and row.actor == actors.get(pair.actor)?.name
      and row.other == match pair.other {
        :actor(other) => actors.get(other)?.name
        :piece(piece) => scenery.get(piece)?.name
      }
      and row.is_meant == is_meant
  }

  List.filled_by(contacts.size, i => {
    contact = contacts[i]
    ContactRow {
      id: "{i}",
      tick: contact.spell.start,
      until: contact.spell.end.map(it => words.clock(it)) else "The end",
      actor: actors[contact.pair.actor].name,
      other: words.party(contact.pair.other, actors, scenery),
      is_meant: contact.is_meant,
    }
  })
}
