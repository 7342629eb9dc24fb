// The form for whatever is selected.
import ../editor
import ../rules/crossings { highest_limit }
import ../rules/revolve { Rims, largest_ring, narrowest_ring, smallest_disk }
import ./fields { NameField, NumberField }
import ./move_form { MoveForm }
import ./placed_forms { ActorForm, PieceForm }
import ./turn_form { TurnForm }

pub view Inspector() {
  <aside class="inspector panel" aria-label="Settings" tabindex="-1">
    <Form key={editor.keys.at(editor.selection)}/>
  </aside>
}

view Form() {
  match editor.selection {
    :turn(drive, position) => if editor.calls.first_where(
      it => it.drive == drive and it.position == position
    ) is some(call) {
      <TurnForm call={call}/>
    }
    :piece(i) => if editor.scenery.get(i) is some(piece) { <PieceForm piece={piece}/> }
    :actor(i) => if editor.actors.get(i) is some(actor) { <ActorForm actor={actor}/> }
    :move(actor, move) => if editor.blockings.get(actor) is some(blocking) {
      <MoveForm actor={actor} blocking={blocking} move={move}/>
    }
    :nothing => <SceneForm/>
  }
}

view SceneForm() {
  rims = editor.revolve.rims

  <header><h2>"The scene"</h2></header>
  <p class="note">
    "Press Play to watch it. Drag things on the plans and the timeline, or click one to edit it here."
  </p>
  <NameField label="Title" name={editor.title}/>
  <NumberField
    label="Disk diameter"
    unit={:meters_across}
    amount={rims.disk}
    low={smallest_disk}
    high={rims.ring - narrowest_ring}
    on.set={editor.apply(:set_rims(Rims { ..rims, disk: value }))}
  />
  <NumberField
    label="Ring diameter"
    unit={:meters_across}
    amount={rims.ring}
    low={rims.disk + narrowest_ring}
    high={largest_ring}
    on.set={editor.apply(:set_rims(Rims { ..rims, ring: value }))}
  />
  <NumberField
    label="Edge limit"
    unit={:meters_a_second}
    amount={editor.limit}
    low={0}
    high={highest_limit}
    on.set={editor.apply(:set_limit(value))}
  />
  <p class="note beside">
    "A step between floors that pass each other faster than this is flagged."
  </p>
  <div class="whole chips" role="group" aria-label="Scenery">
    for i, piece in editor.scenery key i {
      <button class="small" aria-label="Edit {piece.name}" on.click={editor.select(:piece(i))}>
        {piece.name}
      </button>
    }
  </div>
}
