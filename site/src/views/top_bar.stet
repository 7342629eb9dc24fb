import icons { Icon }
import uploads { FileButton }
import widgets/menus { Menu, MenuItem }
import ../editor
import ../printing
import ../rules/examples
import ../rules/scenery { Kind }
import ../scene_files
import ./help { Help }

pub view TopBar() {
  <header>
    <hgroup><p class="eyebrow">"Revolving Stage Rehearsal"</p><h1>{editor.title}</h1></hgroup>
    <div class="tools"><EditTools/></div>
    <div class="tools file-tools"><FileTools/></div>
    if editor.is_unreadable {
      <p class="alert warning">
        "The scene that this browser had saved couldn't be read, so here is an example."
      </p>
    }
  </header>
}

view EditTools() {
  <Menu aria-label="Add scenery">
    view label() { <Icon name={icons.plus}/>"Scenery" }
    for kind in Kind.all {
      <MenuItem on.click={editor.apply(:add_piece(kind))}>{kind.label}</MenuItem>
    }
  </Menu>
  <button aria-label="Add an actor" on.click={editor.apply(:add_actor)}>
    <Icon name={icons.plus}/>"Actor"
  </button>
  <button
    class="ghost icon"
    aria-label="Undo"
    data-tip="Undo"
    disabled={not editor.can_undo}
    on.click={editor.undo()}
  >
    <Icon name={icons.undo_2}/>
  </button>
  <button
    class="ghost icon"
    aria-label="Redo"
    data-tip="Redo"
    disabled={not editor.can_redo}
    on.click={editor.redo()}
  >
    <Icon name={icons.redo_2}/>
  </button>
}

view FileTools() {
  var shows_help = false

  <Menu class="ghost">
    view label() { "New" <Icon name={icons.chevron_down}/> }
    <MenuItem on.click={editor.open(examples.empty())}>"An empty stage"</MenuItem>
    for example in examples.all() key example.title {
      <MenuItem on.click={editor.open(example)}>"Example: {example.title}"</MenuItem>
    }
  </Menu>
  <FileButton
    class="ghost"
    accept=".json"
    multiple={false}
    on.files={for file in value { scene_files.open(file) }}
  >
    "Open"
  </FileButton>
  <button class="ghost" on.click={scene_files.download()}>"Save file"</button>
  <button class="ghost" on.click={printing.print()}>"Print"</button>
  <button class="ghost" on.click={@shows_help = true}>"Help"</button>
  if @shows_help { <Help on.close={@shows_help = false}/> }
}
