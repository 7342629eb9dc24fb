import ../testing/builders { floor_under, staged, steady, turning }
import ../testing/drawn { DrawnRevolve }
import ./changes { Work }
import ./doorways
import ./scenery { Width }

// What the disk's only turn comes to, once a door that opens at this spot is chosen.
fn chosen(degrees: Int, door: Spot) -> Int? {
  revolve = turning(disk: [steady(0, 20, degrees)])
  scene = staged([], scenery: [Piece("Door", :doorway, door)], revolve: revolve)
  work = Work { scene, selection: :turn(:disk, 0) }.after(:bring_to_front(0), 0)
  work.turn().map(it => it.what.direction.sign * it.what.degrees)
}

test "a turn keeps its direction, and is given no needless circle" {
  (before, bearing, after) = each(
    (90, 100, 260),
    (-90, 100, -100),
    (350, 350, 10),
    (350, 0, 360),
    (-350, 0, -360),
    (360, 0, 360),
    (360, 100, 260),
  )

  // A piece at the very center goes by its bearing too.
  expect chosen(before, Spot.at(each(2000, 0), bearing)) == after
}

test "a turn of more than a circle keeps its whole circles, as far as the longest turn allows" {
  (before, bearing, after) = each(
    (361, 100, 620),
    (450, 100, 620),
    (620, 100, 620),
    (-450, 100, -460),
    (450, 0, 360),
    (720, 0, 720),
    (720, 100, 980),
    (3599, 1, 3599),
    (3600, 0, 3600),
    (3600, 100, 3500),
  )
  expect chosen(before, Spot.at(2000, bearing)) == after
}

test "a bearing from a file goes to the nearest degree" {
  (bearing, after) = each(
    (100_400_000, 260),
    (100_600_000, 259),
    (359_500_000, 1),
    (359_500_001, 360),
    (400_000, 360),
    (600_000, 359),
  )
  expect chosen(90, Spot { radius: 2000, bearing }) == after
}

test "a piece on an edge goes round with the floor inside it" {
  scenery = [5001, 5000, 3001, 3000, 0].map(it => Piece("Lamp", :lamp, Spot.at(it, 0)))
  expect riders(Revolve {}, :disk, scenery) == [3, 4]
  expect riders(Revolve {}, :ring, scenery) == [1, 2]
}

test "in any scene the piece ends at the front, and choosing it again changes nothing" (
  drawn: DrawnRevolve,
  spot: Spot,
  drive: Drive,
) {
  scene = staged([], scenery: [Piece("Lamp", :lamp, spot)], revolve: drawn.revolve())
  for position, cue in scene.revolve.turns(drive).cues {
    before = Work { scene, selection: :turn(drive, position) }
    after = before.after(:bring_to_front(0), 0)
    if floor_under(spot, drawn.rims) != drive.floor {
      expect after == before
      continue
    }

    turns = after.scene.revolve.turns(drive).cues[..position + 1]
    turned = turns.sum(it => if it.what.direction == :clockwise {
      it.what.degrees
    } else {
      -it.what.degrees
    })

    expect (spot.bearing + turned * degree + degree / 2).floor_mod(full_circle) <= degree
    expect after.after(:bring_to_front(0), 0) == after
    expect after.after(:set_turn(cue.what), 0) == before
  }
}

fn expect_in_line_once_chosen(revolve: Revolve, door: Piece) {
  drive = Drive.all.first_where(it => it.floor == floor_under(door.spot, revolve.rims)) else return
  scene = staged([], scenery: [door], revolve: revolve)
  for position, cue in revolve.turns(drive).cues {
    after = Work { scene, selection: :turn(drive, position) }.after(:bring_to_front(0), 0).scene
    expect doorways.find(after.revolve, after.scenery).any(it => it.is_open(cue.end()))
  }
}

test "any doorway that's brought to the front is in line with the audience as that turn ends" (
  drawn: DrawnRevolve,
  spot: Spot,
  width: Width,
) {
  expect_in_line_once_chosen(drawn.revolve(), Piece { name: "Door", kind: :doorway, spot, width })
}

test "so is one that stops a whole half degree to either side" {
  spot = Spot { radius: each(0, 2000, 5000), bearing: 100_500_000 }
  turns = [steady(0, 2, each(90, -90)), steady(2, 3, 3600)]
  door = Piece { name: "Door", kind: :doorway, spot, width: each(300, 500, 550) }
  expect_in_line_once_chosen(turning(disk: turns, ring: turns), door)
}
