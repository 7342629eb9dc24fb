// The forms for a piece of scenery and for an actor.
import ../editor
import ../rules/scene { Actor }
import ../rules/scenery { Piece, narrowest, widest }
import ../rules/spot { Spot }
import ./fields { Heading, MeansContactField, NameField, NumberField, SpotFields }

pub view PieceForm(piece: Piece) {
  <Heading title={piece.kind.label}/>
  <NameField label="Name" name={piece.name}/>
  <NumberField
    label="Width"
    unit={:meters}
    amount={piece.width}
    low={narrowest}
    high={widest}
    on.set={editor.apply(:set_width(value))}
  />
  if piece.can_swivel() {
    <NumberField
      label="Swivel"
      unit={:degrees}
      amount={piece.swivel}
      low={-180}
      high={180}
      on.set={editor.apply(:set_swivel(value))}
    />
  } else {
    <p class="note beside">
      if piece.kind == :doorway { "A doorway faces out from the center." }
    </p>
  }
  if piece.kind == :doorway and not piece.lets_the_path_through() {
    <p class="note warning">
      "It's under 0.5 m wide, so it's too narrow to line up with another doorway."
    </p>
  }
  <Opening spot={piece.spot}/>
  if piece.straddles_an_edge(editor.revolve.rims) {
    <p class="note warning">"It stands across an edge, so a turn would drag it apart."</p>
  }
}

pub view ActorForm(actor: Actor) {
  <Heading title="Actor"/>
  <NameField label="Name" name={actor.name}/>
  <Opening spot={actor.opening}/>
  <MeansContactField is_ticked={actor.means_contact}/>
  <p class="note">
    "Between moves, {actor.name} stands and rides the floor. Add a walk or a hold from their lane on the timeline."
  </p>
}

view Opening(spot: Spot) {
  <SpotFields spot={spot}/>
  <p class="note">
    "That's on the {editor.revolve.rims.floor_at(spot.radius).name} as the scene opens. Bearings go clockwise from the front."
  </p>
}
