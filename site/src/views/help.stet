import widgets/dialog
import widgets/shortcuts
import ../keys

pub view Help(on.close) {
  <dialog.Dialog class="help" aria-label="How it works" on.close={on.close()}>
    <h2>"How it works"</h2>
    <ol>
      <li>
        <strong>"Set the stage. "</strong>
        "Add scenery and actors, and drag them about on either plan. Whatever stands on the disk or the ring goes round with it."
      </li>
      <li>
        <strong>"Turn the floors. "</strong>
        "Move the playhead, and add a turn. Drag a cue to retime it, or its right end to stretch it. It pushes back any later cue in its way. To stop a turn with a piece at the front, choose it from “Bring to the front” in the turn's settings. That works out the degrees once, and keeps the turn's direction. A turn of more than 360° also keeps its whole circles."
      </li>
      <li>
        <strong>"Move the actors. "</strong>
        "A hold makes someone look still while the floor goes by. A walk goes to a ✕, in a line that's straight on the floor or straight to the audience."
      </li>
      <li>
        <strong>"Keep them apart. "</strong>
        "An actor is a circle 0.5 m across. Overlapping scenery or someone else by more than 5 mm is a collision, which is shown in red but stops nobody. To sit on a bench or embrace, tick “Sits or embraces here” on the walk that ends there, or on the actor's opening place. That contact is then meant, and is only listed on the Collisions sheet."
      </li>
      <li>
        <strong>"Clear the flags and collisions, and print. "</strong>
        "Press a count to visit each one. “Find a clear start” looks for a better time for that walk. The sheets have all that the operator and the cast need to rehearse in an ordinary room."
      </li>
    </ol>
    <p class="muted">
      "It doesn't check scenery against scenery, or know what your revolve can do. Ask whoever runs it for a safe edge limit."
    </p>
    <shortcuts.Sheet commands={keys.commands}/>
    <footer><button on.click={on.close()}>"Close"</button></footer>
  </dialog.Dialog>
}
