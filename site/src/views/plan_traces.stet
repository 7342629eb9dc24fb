// What's worked out about the scene, as it's drawn on a plan.
import ../drawing/paths { units }
import ../drawing/traces
import ../editor
import ../playback
import ../rules/blocking { Blocking }
import ../rules/revolve { Floor }

pub view Footprints(floor: Floor) {
  for i, blocking in editor.blockings key i {
    <path
      class="footprints"
      class.faded={is_faded(i)}
      data-name={blocking.actor.name}
      style.color={blocking.actor.costume.color}
      d={traces.footprints(blocking, floor)}
    />
  }
}

// An actor's moves as they look from this floor, with a sign at each flagged step.
pub view Paths(actor: Size, blocking: Blocking, frame: Floor) {
  <g
    class="paths"
    class.faded={is_faded(actor)}
    data-name={blocking.actor.name}
    style.color={blocking.actor.costume.color}
  >
    for i, leg in blocking.route.legs key i {
      <path
        class="leg"
        class.selected={editor.selection == :move(actor, i)}
        d={traces.path(blocking.route, frame, leg.start, leg.end)}
      />
    }
    for i, crossing in blocking.crossings key i {
      if not crossing.is_flagged { continue }
      place = traces.place(blocking.route, frame, crossing.landing())
      <g class="flag" transform="translate({units(place.x)} {units(place.y)})">
        <path class="sign" d="M0 -28L28 20H-28z"/>
        <path class="mark" d="M0 -11V3M0 12v0"/>
      </g>
    }
  </g>
}

fn is_faded(actor: Size) -> Bool { (editor.selection.actor_position() else actor) != actor }

// Light spills through each doorway that's in line at this moment.
pub view Beams(camera: Int) {
  for i, line_up in editor.line_ups key i {
    if not line_up.is_open(playback.tick) { continue }
    spots = line_up.spots(editor.revolve, editor.scenery, playback.tick)
    <path class="beam" d={paths.line(spots.map(spot => spot.turned(-camera).vector()))}/>
  }
}
