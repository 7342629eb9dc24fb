// The stage from above, with the audience at the bottom. All that a pointer can do here can
// also be done by the keys, in the inspector.
import ../drawing/paths { plan_reach, units }
import ../editor
import ../playback
import ../rules/changes { Selection }
import ../rules/contacts
import ../rules/revolve { Floor }
import ../rules/spot { Vector }
import ./plan_figures { Mark, OnFloor, PlacedPiece, Token }
import ./plan_shapes { Boards }
import ./plan_traces { Beams, Footprints, Paths }

// A press that strays by fewer pixels than this is only a click.
const slack = 3.0

live colliding = contacts.parties_at(editor.collisions, playback.tick)

// Where the pointer was pressed in the window, and where in the picture the thing under it was.
data Grip { pointer: Vector, place: Vector, has_moved: Bool = false }

// `frame` is the floor that the picture holds still.
pub view Plan(frame: Floor, label: Str) {
  var grip: Grip? = none
  live camera = editor.revolve.angle(frame, playback.tick)

  fn grab(target: Selection, event: PointerEvent) {
    if not editor.begin_drag(target, event) { return }
    playback.pause()
    seen = editor.work.selected_spot(playback.tick) else return
    @grip = Grip { pointer: pointer_of(event), place: seen.turned(-@camera).vector() }
  }

  fn follow(event: PointerEvent) {
    held = @grip else return
    pixels = pointer_of(event) - held.pointer
    if not editor.is_dragged_by(event) or (pixels.length() < slack and not held.has_moved) {
      return
    }

    @grip = Grip { ..held, has_moved: true }
    place = held.place + pixels * (2.0 * plan_reach / units(1.0) / event.width)
    editor.drag_to(:drop_at(place.spot().turned(@camera)))
  }

  <svg
    class="plan from-{frame.name}"
    viewBox="{-plan_reach} {-plan_reach} {2.0 * plan_reach} {2.0 * plan_reach}"
    role="img"
    aria-label={label}
    on.pointermove={follow(event)}
    on.pointerup={
      @grip = none
      editor.end_drag(event)
    }
    on.pointercancel={
      @grip = none
      editor.cancel_drag()
    }
    // A finger can still scroll the page, unless it's holding something.
    on.touchmove={if @grip is not none { event.prevent_default() }}
  >
    <g role="presentation" on.click={editor.select(:nothing)}>
      for floor in Floor.all.reversed() {
        <OnFloor floor={floor} camera={@camera}>
          <Boards floor={floor} rims={editor.revolve.rims}/>
        </OnFloor>
      }
    </g>
    <Beams camera={@camera}/>
    for floor in Floor.all {
      <OnFloor floor={floor} camera={@camera}><Footprints floor={floor}/></OnFloor>
    }
    for i, piece in editor.scenery key i {
      <PlacedPiece
        role="presentation"
        piece={piece}
        camera={@camera}
        class.selected={editor.selection == :piece(i)}
        class.colliding={@colliding.has(:piece(i))}
        on.pointerdown={grab(:piece(i), event)}
        on.pointermove={}
        on.click={editor.tap(:piece(i), event)}
      />
    }
    for actor, blocking in editor.blockings key actor {
      <Paths actor={actor} blocking={blocking} frame={frame}/>
    }
    for actor, blocking in editor.blockings key actor {
      // Once they've made a move, where they are is no longer something to drag.
      is_at_opening = blocking.route.legs.all(leg => playback.tick <= leg.start)
      <Token
        role="presentation"
        actor={actor}
        blocking={blocking}
        camera={@camera}
        class.selected={editor.selection.actor_position() == actor}
        class.colliding={@colliding.has(:actor(actor))}
        class.movable={is_at_opening}
        on.pointerdown={if is_at_opening { grab(:actor(actor), event) }}
        on.pointermove={}
        on.click={editor.select(:actor(actor))}
      />
    }
    <Mark camera={@camera} on.pointerdown={grab(editor.selection, event)} on.pointermove={}/>
  </svg>
}

fn pointer_of(event: PointerEvent) -> Vector { Vector { x: event.client_x, y: event.client_y } }
