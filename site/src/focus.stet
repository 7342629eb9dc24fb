// Where the focus is, for the keys and the drags that depend on it.
import page

pub const settings_heading: HtmlName = "settings-heading"

// A number, a name or the time's slider.
const field = "input:not([type=checkbox]):focus"

// A field in the settings may have typing that hasn't been entered.
pub fn is_in_a_settings_field() -> Bool { is_on(".inspector {field}") }

// Whether this key is one that works the control that has the focus.
pub fn is_worked_by(key: Str) -> Bool {
  match key {
    " " => is_on("button:focus, [type=checkbox]:focus")
    "ArrowLeft" | "ArrowRight" =>
      can_scroll_sideways() or is_on("{field}, [role=tab]:focus, [role=menuitem]:focus")
    else => false
  }
}

// Undo and Redo can bring another form. If that has no field with this id, the focus stays on its
// heading, so that the next key can be told from one that's meant for the page.
pub fn return_to_field(id: HtmlName) {
  Window.focus(settings_heading)
  Window.focus(id)
}

pub fn has_lost_its_field() -> Bool { page.exists("#{settings_heading}:focus") }

fn is_on(selector: Str) -> Bool { not Window.find(selector, "id").is_empty() }

// Whether the focus is in a box that's too narrow to show all that it holds.
fn can_scroll_sideways() -> Bool {
  focused = ":is(.previews, .lights, .rows):focus-within"
  box = page.rect(focused) else return false
  first = page.rect("{focused} > :first-child") else return false
  last = page.rect("{focused} > :last-child") else return false

  // A table comes after a marker that stays put as it scrolls, so either may be farther left.
  last.x + last.width - min(first.x, last.x) > box.width + 1.0
}
