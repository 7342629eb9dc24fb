import page
import widgets/shortcuts { Command, Listener }
import ./editor
import ./playback
import ./rules/changes { Timing }
import ./rules/schedule { nearest_tenth, second, tenth }

pub type Action =
  | play
  | rewind
  | skip(ticks: Int)
  | nudge(ticks: Int)
  | remove
  | let_go
  | undo
  | redo

pub const commands: List<Command<Action>> = [
  Command { id: :play, label: "Play or pause", keys: "space" },
  Command { id: :rewind, label: "Go to the start", keys: "0" },
  Command { id: :skip(-second), label: "Go back a second", keys: "left" },
  Command { id: :skip(second), label: "Go on a second", keys: "right" },
  Command { id: :nudge(-tenth), label: "Make the cue earlier", keys: "[" },
  Command { id: :nudge(tenth), label: "Make the cue later", keys: "]" },
  Command { id: :remove, label: "Delete the selection", keys: "delete" },
  Command { id: :remove, label: "The same, on a Mac", keys: "backspace" },
  Command { id: :let_go, label: "Let go, or cancel a drag", keys: "escape" },
  Command { id: :undo, label: "Undo", keys: "mod+z" },
  Command { id: :redo, label: "Redo", keys: "mod+shift+z" },
]

var listener = Listener()

pub fn press(event: KeyEvent) {
  if is_for_the_focus(event) { return }
  chosen = @listener.press(event, commands) else return

  // A slip in a menu mustn't reach the scene. The listener has to take the key even so, or the
  // browser would answer Ctrl+Z by undoing the typing in some field.
  if page.exists("[role=menu]") { return }

  // Nor must a key that's meant for a field which Undo has just taken away.
  if chosen is :remove | :nudge(_) and page.exists("#settings-heading:focus") { return }
  match chosen {
    :play => playback.toggle()
    :rewind => playback.seek(0)
    :skip(ticks) => playback.seek(playback.tick + ticks)
    :nudge(ticks) => if editor.work.timing() is some(timing) {
      editor.apply(:set_timing(Timing { ..timing, start: nearest_tenth(timing.start + ticks) }))
    }
    :remove => editor.apply(:remove)
    :let_go => editor.select(:nothing)
    :undo => editor.undo()
    :redo => editor.redo()
  }
}

// What a key stands for, even in a field, where `press` leaves it alone.
pub fn action_of(event: KeyEvent) -> Action? {
  pressed = try shortcuts.keys_of(event)
  commands.first_where(it => it.keys == pressed)?.id
}

// A control that has the focus keeps the keys that work it.
fn is_for_the_focus(event: KeyEvent) -> Bool {
  owners = match event.key {
    " " => "button:focus, [type=checkbox]:focus"
    "ArrowLeft" | "ArrowRight" if can_scroll_sideways() => return true
    "ArrowLeft" | "ArrowRight" =>
      "input:not([type=checkbox]):focus, [role=tab]:focus, [role=menuitem]:focus"
    else => return false
  }

  not Window.find(owners, "id").is_empty()
}

// Whether the focus is in a box that's too narrow to show all that it holds.
fn can_scroll_sideways() -> Bool {
  focused = ":is(.previews, .lights, .rows):focus-within"
  box = page.rect(focused) else return false
  first = page.rect("{focused} > :first-child") else return false
  last = page.rect("{focused} > :last-child") else return false

  // A table comes after a marker that stays put as it scrolls, so either may be farther left.
  last.x + last.width - min(first.x, last.x) > box.width + 1.0
}
