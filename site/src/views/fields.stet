// The parts that the inspector's forms share. Each field turns down what's out of range, and says
// why.
import icons { Icon }
import widgets/toasts
import ../editor
import ../focus
import ../keys
import ../rules/changes { Timing }
import ../rules/scenery { Name, longest_name }
import ../rules/schedule { last_tick, second, shortest_cue, tenth }
import ../rules/spot { Spot, degree, meter, stage_radius }

// `size` is how many of the rules' own units make one of these. Entries are rounded to `grain`.
pub table Unit    | symbol: Str | size: Int | grain: Int {
  seconds         | "s"         | second    | tenth
  degrees         | "°"         | 1         | 1
  meters          | "m"         | meter     | 50
  meters_across   | "m"         | meter / 2 | 50
  meters_a_second | "m/s"       | 100       | 1
}

fn Unit.shown(self, amount: Int) -> F64 { (F64(amount) / F64(@size)).round_to(2) }

// What has become of the typing in a field since it was last entered.
type Typing = no_typing | pending | dropped

// An input that shows the scene's value, except while it has typing that hasn't been entered.
view Entry(label: Str, shown: Text, on.enter: Text, ...input) {
  var typing = Typing.no_typing
  live id: HtmlName = "entry-{label.replace(" ", "-")}"

  // Whatever this does with the text, the field then goes back to showing the scene's value.
  fn finish(typed: Text) {
    if @typing != :dropped { on.enter(typed) }
    @typing = :no_typing
  }

  // `shown` hasn't changed, so no redraw would put it back over the typing. Stet does that after
  // each `change`, so this sends one, and tells `finish` not to enter it.
  fn drop_typing() {
    @typing = :dropped
    Window.report_change(@id)
  }

  fn press(event: KeyEvent, text: Str) {
    undo_or_redo = keys.take_from_field(event) else return
    if @typing == :pending or text != shown { return drop_typing() }
    keys.run(undo_or_redo)
    focus.return_to_field(@id)
  }

  // With an `on.input`, a field would lose its entry to a press on a cue or a plan. Typing that
  // comes to the same text has no `on.change` to end it.
  <input
    id={@id}
    aria-label={label}
    value={shown}
    on.beforeinput={@typing = :pending}
    on.change={finish(value)}
    on.keyup.enter={@typing = :no_typing}
    on.blur={@typing = :no_typing}
    on.keydown={press(event, value)}
    ...
  />
}

pub view NumberField(label: Str, unit: Unit, amount: Int, low: Int, high: Int, on.set: Int) {
  fn enter(text: Str) {
    (least, most) = (unit.shown(low), unit.shown(high))
    if text.to_float() is some(typed) and least <= typed <= most {
      grains = (typed * F64(unit.size) / F64(unit.grain)).round().to_int_clamped()
      on.set((grains * unit.grain).clamp(low, high))
    } else {
      toasts.show("“{label}” takes a number from {least} to {most}.", kind: :warning)
    }
  }

  <label>
    {label}
    <span class="input">
      <Entry
        type="number"
        label={label}
        min={unit.shown(low)}
        max={unit.shown(high)}
        step={unit.shown(unit.grain)}
        shown="{unit.shown(amount)}"
        on.enter={enter(value)}
      />
      <span>{unit.symbol}</span>
    </span>
  </label>
}

pub view NameField(label: Str, name: Text) {
  fn enter(typed: Str) {
    wanted = Name.of(typed.trim()) else return toasts.show(
      "“{label}” takes from 1 to {longest_name} characters.",
      kind: :warning,
    )
    editor.apply(:rename(wanted))
  }

  <label class="whole">{label}<Entry label={label} shown={name} on.enter={enter(value)}/></label>
}

pub view TimingFields(timing: Timing) {
  <NumberField
    label="Starts at"
    unit={:seconds}
    amount={timing.start}
    low={0}
    high={last_tick}
    on.set={editor.apply(:set_timing(Timing { ..timing, start: value }))}
  />
  <NumberField
    label="Lasts"
    unit={:seconds}
    amount={timing.length}
    low={shortest_cue}
    high={last_tick}
    on.set={editor.apply(:set_timing(Timing { ..timing, length: value }))}
  />
}

pub view SpotFields(spot: Spot) {
  <NumberField
    label="From center"
    unit={:meters}
    amount={spot.radius}
    low={0}
    high={stage_radius}
    on.set={editor.apply(:set_spot(Spot { ..spot, radius: value }))}
  />
  <NumberField
    label="Bearing"
    unit={:degrees}
    amount={(spot.bearing + degree / 2) / degree % 360}
    low={-360}
    high={360}
    on.set={editor.apply(:set_spot(Spot.at(spot.radius, value)))}
  />
}

pub view MeansContactField(is_ticked: Bool) {
  <label class="whole">
    <input
      type="checkbox"
      checked={is_ticked}
      on.change={editor.apply(:set_means_contact(checked))}
    />
    "Sits or embraces here"
  </label>
}

// The title of what's selected, and the buttons that delete it or let it go.
pub view Heading(title: Str) {
  <header>
    <h2 id={focus.settings_heading} tabindex="-1">{title}</h2>
    <button class="ghost small" on.click={editor.apply(:remove)}>
      <Icon name={icons.trash_2}/>"Delete"
    </button>
    <button class="small" on.click={editor.select(:nothing)}>"Done"</button>
  </header>
}
