// The scene that the page tests use, whose figures are easy to work out by hand.
import json
import test_tabs { BrowserTab, css, open_tab }
import ./rules/revolve { Revolve }
import ./rules/route { Move }
import ./rules/samples { hold, steady, turning, walk }
import ./rules/scene { Actor, Scene }
import ./rules/scenery { Piece }
import ./rules/schedule { Cue, Schedule }
import ./rules/spot { Spot }

// The disk goes clockwise at 18° a second for 25 s. From 5 s to 15 s, the ring goes the other way
// at 9°. Sam only stands, Hal holds still for a while, and Wyn walks in from the front at 1 m/s.
pub fn drill() -> Scene {
  Scene {
    title: "Drill",
    revolve: turning(disk: [steady(0, 25, 450)], ring: [steady(5, 15, -90)]),
    limit: 100,
    scenery: [
      Piece("Door", :doorway, Spot.at(2000, 270)),
      Piece("Gate", :doorway, Spot.at(4000, 90)),
    ],
    actors: [
      Actor { name: "Sam", costume: :sky, opening: Spot.at(1000, 0) },
      Actor {
        name: "Hal",
        costume: :lime,
        opening: Spot.at(2000, 90),
        moves: Schedule.in_order([hold(5, 10, :stage)]),
      },
      Actor {
        name: "Wyn",
        costume: :orchid,
        opening: Spot.at(6000, 0),
        moves: Schedule.in_order([walk(10, 14, :stage, Spot.at(2000, 0))]),
      },
    ],
  }
}

// Wyn is alone, and opens 6 m out at the front. The limit is 0.5 m/s.
pub fn solo(revolve: Revolve, moves: [Cue<Move>]) -> Scene {
  wyn = Actor {
    name: "Wyn",
    costume: :orchid,
    opening: Spot.at(6000, 0),
    moves: Schedule.in_order(moves),
  }

  Scene { title: "Solo", revolve, actors: [wyn] }
}

pub fn open_scene(scene: Scene) -> BrowserTab {
  tab = open_tab("/")
  tab.resize(1440, 1000)
  tab.store(:local, "scene", json.encode(scene))
  tab.reload()
  tab
}

// Where an actor is drawn, in the plan that holds this floor still.
pub fn place(tab: BrowserTab, name: Str, frame: Str = "stage") -> Text? {
  tab.attribute(css(".from-{frame} .token[data-name='{name}']"), "transform")
}

pub fn seek(tab: BrowserTab, seconds: Int) { tab.type("Time", "{seconds * 100}") }

pub fn enter(tab: BrowserTab, field: Str, text: Str) {
  tab.type(field, text)
  tab.press("enter")
}
