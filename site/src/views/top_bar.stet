import icons { Icon }
import widgets/menus { Menu, MenuItem }
import ../editor
import ../rules/scenery { Kind }

pub view TopBar() {
  <header>
    <hgroup><p class="eyebrow">"Revolving Stage Rehearsal"</p><h1>{editor.title}</h1></hgroup>
    <div class="tools">
      <Menu aria-label="Add scenery">
        view label() { <Icon name={icons.plus}/>"Scenery" }
        for kind in Kind.all {
          <MenuItem on.click={editor.apply(:add_piece(kind))}>{kind.label}</MenuItem>
        }
      </Menu>
      <button aria-label="Add an actor" on.click={editor.apply(:add_actor)}>
        <Icon name={icons.plus}/>"Actor"
      </button>
      <button
        class="ghost icon"
        aria-label="Undo"
        data-tip="Undo"
        disabled={not editor.can_undo}
        on.click={editor.undo()}
      >
        <Icon name={icons.undo_2}/>
      </button>
      <button
        class="ghost icon"
        aria-label="Redo"
        data-tip="Redo"
        disabled={not editor.can_redo}
        on.click={editor.redo()}
      >
        <Icon name={icons.redo_2}/>
      </button>
    </div>
  </header>
}
