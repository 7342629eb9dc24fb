// The parts that the inspector's forms share. Each field turns down what's out of range, and says
// why.
import icons { Icon }
import widgets/toasts
import ../editor
import ../rules/changes { Timing }
import ../rules/scenery { Name, longest_name }
import ../rules/schedule { last_tick, second, shortest_cue, tenth }
import ../rules/spot { Spot, degree, meter, stage_radius }

// `size` is how many of the rules' own units make one of these. Entries are rounded to `grain`.
pub table Unit    | symbol: Str | size: Int | grain: Int {
  seconds         | "s"         | second    | tenth
  degrees         | "°"         | 1         | 1
  meters          | "m"         | meter     | 50
  meters_across   | "m"         | meter / 2 | 50
  meters_a_second | "m/s"       | 100       | 1
}

fn Unit.shown(self, amount: Int) -> F64 { (F64(amount) / F64(@size)).round_to(2) }

pub view NumberField(label: Str, unit: Unit, amount: Int, low: Int, high: Int, on.set: Int) {
  fn enter(typed: F64) {
    if not (unit.shown(low) <= typed <= unit.shown(high)) {
      return toasts.show(
        "“{label}” takes a number from {unit.shown(low)} to {unit.shown(high)}.",
        kind: :warning,
      )
    }

    grains = (typed * F64(unit.size) / F64(unit.grain)).round().to_int_clamped()
    on.set((grains * unit.grain).clamp(low, high))
  }

  <label>
    {label}
    <span class="input">
      <input
        type="number"
        aria-label={label}
        min={unit.shown(low)}
        max={unit.shown(high)}
        step={unit.shown(unit.grain)}
        value={unit.shown(amount)}
        on.change={enter(value)}
      />
      <span>{unit.symbol}</span>
    </span>
  </label>
}

pub view NameField(label: Str, name: Text) {
  fn enter(typed: Str) {
    wanted = Name.of(typed.trim()) else return toasts.show(
      "“{label}” takes from 1 to {longest_name} characters.",
      kind: :warning,
    )
    editor.apply(:rename(wanted))
  }

  <label class="whole">{label}<input value={name} on.change={enter(value)}/></label>
}

pub view TimingFields(timing: Timing) {
  <NumberField
    label="Starts at"
    unit={:seconds}
    amount={timing.start}
    low={0}
    high={last_tick}
    on.set={editor.apply(:set_timing(Timing { ..timing, start: value }))}
  />
  <NumberField
    label="Lasts"
    unit={:seconds}
    amount={timing.length}
    low={shortest_cue}
    high={last_tick}
    on.set={editor.apply(:set_timing(Timing { ..timing, length: value }))}
  />
}

pub view SpotFields(spot: Spot) {
  <NumberField
    label="From center"
    unit={:meters}
    amount={spot.radius}
    low={0}
    high={stage_radius}
    on.set={editor.apply(:set_spot(Spot { ..spot, radius: value }))}
  />
  <NumberField
    label="Bearing"
    unit={:degrees}
    amount={(spot.bearing + degree / 2) / degree % 360}
    low={-360}
    high={360}
    on.set={editor.apply(:set_spot(Spot.at(spot.radius, value)))}
  />
}

pub view MeansContactField(is_ticked: Bool) {
  <label class="whole">
    <input
      type="checkbox"
      checked={is_ticked}
      on.change={editor.apply(:set_means_contact(checked))}
    />
    "Sits or embraces here"
  </label>
}

// The title of what's selected, and the buttons that delete it or let it go.
pub view Heading(title: Str) {
  <header>
    <h2>{title}</h2>
    <button class="ghost small" on.click={editor.apply(:remove)}>
      <Icon name={icons.trash_2}/>"Delete"
    </button>
    <button class="small" on.click={editor.select(:nothing)}>"Done"</button>
  </header>
}
