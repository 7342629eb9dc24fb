// The rows of the sheet of collisions, in cases that were worked out by hand.
import ./rules/scene { Actor, Scene }
import ./rules/scenery { Piece }
import ./rules/spot { Spot }
import ./sheet_rows
import ./testing/builders { actor, contacts_in, hold, piece, staged, steady, ticked, turning, walk }
import ./testing/scenes {
  changing_places, lamp_comes_round, side_by_side, taking_a_seat, walk_through,
}
import ./words

fn rows(scene: Scene) -> List<Text> {
  sheet_rows.contact_rows(contacts_in(scene), scene.actors, scene.scenery).map(it => {
    "{words.clock(it.tick)} {it.until} {it.actor} {it.other} {if it.is_meant { "Meant" } else { "Collision" }}"
  })
}

test "a lamp hits someone who holds each time that it comes round, and misses someone who rides" {
  expect rows(lamp_comes_round())
    == ["0:04.7 0:05.3 Hal Lamp Collision", "0:22.7 0:23.3 Hal Lamp Collision"]
  expect rows(lamp_comes_round(moves: [])) == []
}

test "an actor fits through a doorway of 0.5 m, but not a narrower one or a wall" {
  expect rows(walk_through(:doorway, 1000)) == [] and rows(walk_through(:doorway, 500)) == []
  expect rows(walk_through(:doorway, 400)) == ["0:00.7 0:01.3 Wyn Doorway Collision"]
  expect rows(walk_through(:wall, 1000)) == ["0:00.7 0:01.3 Wyn Wall Collision"]
}

test "two actors get one row, under the earlier in the cast" {
  expect rows(changing_places()) == ["0:02.2 0:02.8 Ann Bob Collision"]
}

test "actors who open too close are in contact to the end, which either one's box makes meant" {
  expect rows(side_by_side(1500)) == []
  var scene = side_by_side(1490)
  expect rows(scene) == ["0:00.0 The end Ann Bob Collision"]
  scene.actors[each(0, 1)].means_contact = true
  expect rows(scene) == ["0:00.0 The end Ann Bob Meant"]
}

test "two who ride the disk together don't flicker in and out of contact" {
  revolve = turning(disk: [steady(0, 70, 3599)])
  expect rows(Scene { ..side_by_side(1495), revolve }) == []
  expect rows(Scene { ..side_by_side(1494), revolve }) == ["0:00.0 The end Ann Bob Collision"]
}

test "a wall swivels the way that the plan draws it" {
  swivel = each(-45, 0, 45)
  scene =
    staged([actor("Hal", 4600, 8)], scenery: [Piece { ..piece(:wall, 2000, 4000, 0), swivel }])
  expect rows(scene).join("")
    == if swivel == -45 { "0:00.0 The end Hal Wall Collision" } else { "" }
}

test "a ticked walk may end on a bench, but may not pass through it or end on a table" {
  (onto, through) = (walk(2, 4, :stage, Spot.at(4200, 0)), walk(2, 4, :stage, Spot.at(3300, 0)))
  expect rows(taking_a_seat(:bench, onto)) == ["0:03.7 The end Wyn Bench Collision"]
  expect rows(taking_a_seat(:bench, ticked(onto))) == ["0:03.7 The end Wyn Bench Meant"]
  expect rows(taking_a_seat(:bench, ticked(through))) == ["0:03.1 0:03.9 Wyn Bench Collision"]
  expect rows(taking_a_seat(:table, ticked(onto))) == ["0:03.2 The end Wyn Table Collision"]
}

test "a box only covers the spell that's under way, and a hold's counts for nothing" {
  moves = [
    walk(1, 3, :stage, Spot.at(6000, 0)), walk(4, 6, :stage, Spot.at(4000, 0)),
    ticked(hold(6, 8, :stage)),
  ]
  wyn = Actor { ..actor("Wyn", 4000, 0, moves), means_contact: true }
  expect rows(staged([wyn], scenery: [piece(:bench, 1400, 4000, 0)]))
    == ["0:00.0 0:01.5 Wyn Bench Meant", "0:05.5 The end Wyn Bench Collision"]
}

test "rows go by time, then by the cast, and then with actors before scenery" {
  cast = [
    actor("Zoe", 2000, 0, [walk(0, 1, :stage, Spot.at(1000, 0))]),
    actor("Yul", 300, 0),
    actor("Xan", 0, 0),
  ]
  expect rows(staged(cast, scenery: [piece(:tree, 1600, 0, 0), piece(:lamp, 400, 0, 0)])) == [
    "0:00.0 The end Yul Xan Collision",
    "0:00.0 The end Yul Tree Collision",
    "0:00.0 The end Yul Lamp Collision",
    "0:00.0 The end Xan Tree Collision",
    "0:00.0 The end Xan Lamp Collision",
    "0:01.0 The end Zoe Tree Collision",
  ]
}
