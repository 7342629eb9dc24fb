import icons { Icon }
import ../editor

pub view TopBar() {
  <header>
    <hgroup><p class="eyebrow">"Revolving Stage Rehearsal"</p><h1>{editor.title}</h1></hgroup>
    <div class="tools">
      <button
        class="ghost icon"
        aria-label="Undo"
        data-tip="Undo"
        disabled={not editor.can_undo}
        on.click={editor.undo()}
      >
        <Icon name={icons.undo_2}/>
      </button>
      <button
        class="ghost icon"
        aria-label="Redo"
        data-tip="Redo"
        disabled={not editor.can_redo}
        on.click={editor.redo()}
      >
        <Icon name={icons.redo_2}/>
      </button>
    </div>
  </header>
}
