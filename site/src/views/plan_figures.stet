// The things on a plan that follow the playhead. `camera` is the angle of the floor that the plan
// holds still.
import ../drawing/labels
import ../drawing/paths { size, units }
import ../editor
import ../playback
import ../rules/blocking { Blocking }
import ../rules/pace
import ../rules/revolve { Floor }
import ../rules/scenery { Piece }
import ../rules/spot { to_degrees }
import ./plan_shapes { Outline }

pub view PlacedPiece(piece: Piece, camera: Int, ...g) {
  live spot = editor.revolve.carried(piece.spot, 0, playback.tick).turned(-camera)

  <g
    class="piece movable"
    class.straddling={piece.straddles_an_edge(editor.revolve.rims)}
    data-name={piece.name}
    transform="rotate({to_degrees(@spot.bearing).round_to(2)}) translate(0 {size(@spot.radius)}) rotate({piece.swivel})"
    ...
  >
    <Halo piece={piece}/>
    <Outline piece={piece}/>
    <title>{piece.name}</title>
  </g>
}

// It adds 44 cm to a piece's width and depth, but only 32 cm to the depth of a doorway's posts.
view Halo(piece: Piece) {
  width = size(piece.width) + 44.0
  depth = size(piece.depth()) + (if piece.kind.shape == :posts { 32.0 } else { 44.0 })

  <rect
    class="halo"
    x={-width / 2.0}
    y={-depth / 2.0}
    width={width}
    height={depth}
    rx={if piece.kind.shape == :round { width } else { 16.0 }}
  />
}

// The place where the selected actor begins, or where the selected walk ends.
pub view Mark(camera: Int, ...g) {
  if editor.selection.actor_position() is none { return }
  seen = editor.work.selected_spot(playback.tick) else return
  place = seen.turned(-camera).vector()

  <g class="spike movable selected" transform="translate({units(place.x)} {units(place.y)})" ...>
    <circle class="halo" r="44"/>
    if editor.selection is :move(_, _) {
      <path d="M-19 -19L19 19M19 -19L-19 19"/>
    } else {
      <text y="82">"start"</text>
    }
  </g>
}

pub view OnFloor(floor: Floor, camera: Int, children: view()) {
  live degrees = to_degrees(editor.revolve.angle(floor, playback.tick) - camera).round_to(2)

  <g class="on-{floor.name}" transform="rotate({@degrees})">children()</g>
}

// An actor, with an arrow for the way that they're walking. It's as long as a second's walk.
pub view Token(actor: Size, blocking: Blocking, camera: Int, ...g) {
  live place = blocking.route.spot_at(playback.tick).turned(-camera).vector()
  live velocity = pace.velocity_on(blocking.route, playback.tick).turned(-camera)

  <g
    class="token"
    data-name={blocking.actor.name}
    style.color={blocking.actor.costume.color}
    transform="translate({units(@place.x)} {units(@place.y)})"
    ...
  >
    if @velocity.length() >= pace.standstill {
      tip = 30.0 + units(min(@velocity.length(), 3.0))
      <path
        class="arrow"
        d="M0 0V{tip}m-15 -18l15 18l15 -18"
        transform="rotate({to_degrees(@velocity.spot().bearing).round()})"
      />
    }
    <circle class="alarm" r="44"/>
    <circle r="27"/>
    <text y={labels.on_plan(@place, editor.partner_of(actor), camera)}>{blocking.actor.name}</text>
  </g>
}
