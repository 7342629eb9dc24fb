// The page's keys: what each does, and who gets it.
import page
import widgets/shortcuts { Command, Listener }
import ./editor
import ./focus
import ./playback
import ./rules/changes { Timing }
import ./rules/schedule { nearest_tenth, second, tenth }

pub type Action =
  | play
  | rewind
  | skip(ticks: Int)
  | nudge(ticks: Int)
  | remove
  | let_go
  | undo
  | redo

pub const commands: List<Command<Action>> = [
  Command { id: :play, label: "Play or pause", keys: "space" },
  Command { id: :rewind, label: "Go to the start", keys: "0" },
  Command { id: :skip(-second), label: "Go back a second", keys: "left" },
  Command { id: :skip(second), label: "Go on a second", keys: "right" },
  Command { id: :nudge(-tenth), label: "Make the cue earlier", keys: "[" },
  Command { id: :nudge(tenth), label: "Make the cue later", keys: "]" },
  Command { id: :remove, label: "Delete the selection", keys: "delete" },
  Command { id: :remove, label: "The same, on a Mac", keys: "backspace" },
  Command { id: :let_go, label: "Let go, or cancel a drag", keys: "escape" },
  Command { id: :undo, label: "Undo", keys: "mod+z" },
  Command { id: :redo, label: "Redo", keys: "mod+shift+z" },
]

var listener = Listener()

// A control's key is left to the browser. One that's for nobody is taken and dropped, or the
// browser would answer Ctrl+Z by undoing the typing in some field.
type Taker = control | nobody | page

// In a text field, the listener also passes over the keys that edit text.
fn taker_of(event: KeyEvent) -> Taker {
  if focus.is_worked_by(event.key) { return :control }

  // A slip in a menu mustn't reach the scene.
  if page.exists("[role=menu]") { return :nobody }

  // Nor must a key that's meant for a field which Undo has just taken away.
  if action_of(event) is some(:remove | :nudge(_)) and focus.has_lost_its_field() { return :nobody }
  :page
}

pub fn press(event: KeyEvent) {
  match taker_of(event) {
    :control => {}
    :nobody => _ = @listener.press(event, commands)
    :page => if @listener.press(event, commands) is some(chosen) { run(chosen) }
  }
}

// In a field, Undo and Redo are still the page's. This takes such a key from the browser and from
// `press`, and leaves the field to `run` it, since the field may have typing to drop instead.
pub fn take_from_field(event: KeyEvent) -> Action? {
  wanted = try action_of(event)
  if wanted is not (:undo | :redo) { return none }
  event.prevent_default()
  event.stop_propagation()
  wanted
}

pub fn run(chosen: Action) {
  match chosen {
    :play => playback.toggle()
    :rewind => playback.seek(0)
    :skip(ticks) => playback.seek(playback.tick + ticks)
    :nudge(ticks) => if editor.work.timing() is some(timing) {
      editor.apply(:set_timing(Timing { ..timing, start: nearest_tenth(timing.start + ticks) }))
    }
    :remove => editor.apply(:remove)
    :let_go => editor.select(:nothing)
    :undo => editor.undo()
    :redo => editor.redo()
  }
}

// What a key stands for, wherever it's pressed.
fn action_of(event: KeyEvent) -> Action? {
  pressed = try shortcuts.keys_of(event)
  commands.first_where(it => it.keys == pressed)?.id
}
