// The stage from above, with the audience at the bottom.
import ../drawing/paths { size, units }
import ../editor
import ../playback
import ../rules/blocking { Blocking }
import ../rules/changes { Selection }
import ../rules/pace
import ../rules/revolve { Floor }
import ../rules/scenery { Piece }
import ../rules/spot { Vector, to_degrees }
import ./plan_shapes { Boards, Outline }
import ./plan_traces { Beams, Footprints, Paths }

// How far the picture sees from the center, which takes in the front row.
const reach = 700.0

// A press that strays by fewer pixels than this is only a click.
const slack = 3.0

// Where the pointer was pressed in the window, and where in the picture the thing under it was.
data Grip { pointer: Vector, place: Vector, has_moved: Bool = false }

// `frame` is the floor that the picture holds still.
pub view Plan(frame: Floor, label: Str) {
  var grip: Grip? = none
  live camera = editor.revolve.angle(frame, playback.tick)

  fn grab(target: Selection, event: PointerEvent) {
    if not editor.begin_drag(target, event) { return }
    playback.pause()
    seen = editor.work.selected_spot(playback.tick) else return
    @grip = Grip { pointer: pointer_of(event), place: seen.turned(-@camera).vector() }
  }

  fn follow(event: PointerEvent) {
    held = @grip else return
    pixels = pointer_of(event) - held.pointer
    if not editor.is_dragged_by(event) or (pixels.length() < slack and not held.has_moved) {
      return
    }

    @grip = Grip { ..held, has_moved: true }
    place = held.place + pixels * (2.0 * reach / units(1.0) / event.width)
    editor.drag_to(:drop_at(place.spot().turned(@camera)))
  }

  <svg
    class="plan from-{frame.name}"
    viewBox="{-reach} {-reach} {2.0 * reach} {2.0 * reach}"
    role="img"
    aria-label={label}
    on.pointermove={follow(event)}
    on.pointerup={
      @grip = none
      editor.end_drag(event)
    }
    on.pointercancel={
      @grip = none
      editor.cancel_drag()
    }
    // A finger can still scroll the page, unless it's holding something.
    on.touchmove={if @grip is not none { event.prevent_default() }}
  >
    <g on.click={editor.select(:nothing)}>
      for floor in Floor.all.reversed() {
        <OnFloor floor={floor} camera={@camera}>
          <Boards floor={floor} rims={editor.revolve.rims}/>
        </OnFloor>
      }
    </g>
    <Beams camera={@camera}/>
    for floor in Floor.all {
      <OnFloor floor={floor} camera={@camera}><Footprints floor={floor}/></OnFloor>
    }
    for i, piece in editor.scenery key i {
      <PlacedPiece
        piece={piece}
        camera={@camera}
        class.selected={editor.selection == :piece(i)}
        on.pointerdown={grab(:piece(i), event)}
        on.pointermove={}
        on.click={editor.tap(:piece(i), event)}
      />
    }
    for actor, blocking in editor.blockings key actor {
      <Paths actor={actor} blocking={blocking} frame={frame}/>
    }
    for actor, blocking in editor.blockings key actor {
      // Once they've made a move, where they are is no longer something to drag.
      is_at_opening = blocking.route.legs.all(leg => playback.tick <= leg.start)
      <Token
        blocking={blocking}
        camera={@camera}
        class.selected={editor.selection.actor_position() == actor}
        class.movable={is_at_opening}
        on.pointerdown={if is_at_opening { grab(:actor(actor), event) }}
        on.pointermove={}
        on.click={editor.select(:actor(actor))}
      />
    }
    <Mark camera={@camera} on.pointerdown={grab(editor.selection, event)} on.pointermove={}/>
  </svg>
}

fn pointer_of(event: PointerEvent) -> Vector { Vector { x: event.client_x, y: event.client_y } }

view PlacedPiece(piece: Piece, camera: Int, ...g) {
  live spot = editor.revolve.carried(piece.spot, 0, playback.tick).turned(-camera)

  <g
    class="piece movable"
    class.straddling={piece.straddles_an_edge(editor.revolve.rims)}
    data-name={piece.name}
    transform="rotate({to_degrees(@spot.bearing).round_to(2)}) translate(0 {size(@spot.radius)}) rotate({piece.swivel})"
    ...
  >
    (width, depth) = (size(piece.width) + 44.0, size(piece.kind.depth else piece.width) + 44.0)
    <rect
      class="halo"
      x={-width / 2.0}
      y={-depth / 2.0}
      width={width}
      height={depth}
      rx={if piece.kind.depth is none { width } else { 16.0 }}
    />
    <Outline piece={piece}/>
    <title>{piece.name}</title>
  </g>
}

// The place where the selected actor begins, or where the selected walk ends.
view Mark(camera: Int, ...g) {
  if editor.selection.actor_position() is none { return }
  seen = editor.work.selected_spot(playback.tick) else return
  place = seen.turned(-camera).vector()

  <g class="spike movable selected" transform="translate({units(place.x)} {units(place.y)})" ...>
    <circle class="halo" r="44"/>
    if editor.selection is :move(_, _) {
      <path d="M-19 -19L19 19M19 -19L-19 19"/>
    } else {
      <text y="82">"start"</text>
    }
  </g>
}

view OnFloor(floor: Floor, camera: Int, children: view()) {
  live degrees = to_degrees(editor.revolve.angle(floor, playback.tick) - camera).round_to(2)

  <g class="on-{floor.name}" transform="rotate({@degrees})">children()</g>
}

// An actor, with an arrow for the way that they're walking. It's as long as a second's walk.
view Token(blocking: Blocking, camera: Int, ...g) {
  live place = blocking.route.spot_at(playback.tick).turned(-camera).vector()
  live velocity = pace.velocity_on(blocking.route, playback.tick).turned(-camera)

  <g
    class="token"
    data-name={blocking.actor.name}
    style.color={blocking.actor.costume.color}
    transform="translate({units(@place.x)} {units(@place.y)})"
    ...
  >
    if @velocity.length() >= pace.standstill {
      tip = 30.0 + units(min(@velocity.length(), 3.0))
      <path
        class="arrow"
        d="M0 0V{tip}m-15 -18l15 18l15 -18"
        transform="rotate({to_degrees(@velocity.spot().bearing).round()})"
      />
    }
    <circle r="27"/>
    <text y="-42">{blocking.actor.name}</text>
  </g>
}
