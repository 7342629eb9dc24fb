// The stage from above, with the audience at the bottom.
import ../drawing/paths { size, units }
import ../editor
import ../playback
import ../rules/blocking { Blocking }
import ../rules/pace
import ../rules/revolve { Floor }
import ../rules/spot { to_degrees }
import ./plan_shapes { Boards, Outline }
import ./plan_traces { Beams, Footprints, Paths }

// How far the picture sees from the center, which takes in the front row.
const reach = 700.0

// `frame` is the floor that the picture holds still.
pub view Plan(frame: Floor, label: Str) {
  live camera = editor.revolve.angle(frame, playback.tick)

  <svg
    class="plan from-{frame.name}"
    viewBox="{-reach} {-reach} {2.0 * reach} {2.0 * reach}"
    role="img"
    aria-label={label}
  >
    for floor in Floor.all.reversed() {
      <OnFloor floor={floor} camera={@camera}>
        <Boards floor={floor} rims={editor.revolve.rims}/>
      </OnFloor>
    }
    <Beams camera={@camera}/>
    for floor in Floor.all {
      <OnFloor floor={floor} camera={@camera}><Footprints floor={floor}/></OnFloor>
    }
    for i, piece in editor.scenery key i {
      <OnFloor floor={editor.revolve.rims.floor_at(piece.spot.radius)} camera={@camera}>
        <g
          class="piece"
          data-name={piece.name}
          transform="rotate({to_degrees(piece.spot.bearing)}) translate(0 {size(piece.spot.radius)}) rotate({piece.swivel})"
        >
          <Outline piece={piece}/>
        </g>
      </OnFloor>
    }
    for i, blocking in editor.blockings key i { <Paths blocking={blocking} frame={frame}/> }
    for i, blocking in editor.blockings key i { <Token blocking={blocking} camera={@camera}/> }
  </svg>
}

view OnFloor(floor: Floor, camera: Int, children: view()) {
  live degrees = to_degrees(editor.revolve.angle(floor, playback.tick) - camera).round_to(2)

  <g class="on-{floor.name}" transform="rotate({@degrees})">children()</g>
}

// An actor, with an arrow for the way that they're walking. It's as long as a second's walk.
view Token(blocking: Blocking, camera: Int, ...g) {
  live place = blocking.route.spot_at(playback.tick).turned(-camera).vector()
  live velocity = pace.velocity_on(blocking.route, playback.tick).turned(-camera)

  <g
    class="token"
    data-name={blocking.actor.name}
    style.color={blocking.actor.costume.color}
    transform="translate({units(@place.x)} {units(@place.y)})"
    ...
  >
    if @velocity.length() >= pace.standstill {
      tip = 30.0 + units(min(@velocity.length(), 3.0))
      <path
        class="arrow"
        d="M0 0V{tip}m-15 -18l15 18l15 -18"
        transform="rotate({to_degrees(@velocity.spot().bearing).round()})"
      />
    }
    <circle r="27"/>
    <text y="-42">{blocking.actor.name}</text>
  </g>
}
