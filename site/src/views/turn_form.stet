import icons { Icon }
import widgets/menus { Menu, MenuItem }
import ../editor
import ../rules/changes { Timing }
import ../rules/front
import ../rules/operator { Call }
import ../rules/revolve { Drive }
import ../rules/turn { Direction, Turn, longest_ease, most_degrees, shape_of }
import ../words
import ./fields { Heading, NumberField, TimingFields }

pub view TurnForm(call: Call) {
  (planned, shape) = (call.cue.what, shape_of(call.cue))

  <Heading title="Q{call.number} · {call.drive.label} turn"/>
  <div class="segmented whole" role="group" aria-label="Direction">
    for direction in Direction.all {
      <button
        aria-pressed={direction == planned.direction}
        on.click={editor.apply(:set_turn(Turn { ..planned, direction }))}
      >
        {direction.label}
      </button>
    }
  </div>
  <NumberField
    label="Turns by"
    unit={:degrees}
    amount={planned.degrees}
    low={1}
    high={most_degrees}
    on.set={editor.apply(:set_turn(Turn { ..planned, degrees: value }))}
  />
  <p class="note beside">
    {words.circles(planned.degrees) else "It can go past 360°, and every circle is kept."}
  </p>
  <FrontMenu drive={call.drive}/>
  <TimingFields timing={Timing(call.cue)}/>
  <NumberField
    label="Gentle start"
    unit={:seconds}
    amount={planned.ease_in}
    low={0}
    high={longest_ease}
    on.set={editor.apply(:set_turn(Turn { ..planned, ease_in: value }))}
  />
  <NumberField
    label="Gentle stop"
    unit={:seconds}
    amount={planned.ease_out}
    low={0}
    high={longest_ease}
    on.set={editor.apply(:set_turn(Turn { ..planned, ease_out: value }))}
  />
  if planned.ease_in + planned.ease_out > call.cue.length {
    <p class="note warning">
      "The turn only has time for {words.seconds(shape.rise)} and {words.seconds(shape.fall)} of those."
    </p>
  }
  <p class="note result">
    "Top speed is {words.rpm(call)}, or {words.speed(call.rim_speed(editor.revolve))} at the rim."
  </p>
}

view FrontMenu(drive: Drive) {
  riders = front.riders(editor.revolve, drive, editor.scenery)

  if riders.is_empty() { return }

  <Menu class="whole" popup_class="front-menu">
    view label() { "Bring to the front" <Icon name={icons.chevron_down}/> }
    for piece in riders {
      <MenuItem on.click={editor.apply(:bring_to_front(piece))}>
        {editor.scenery[piece].name}
      </MenuItem>
    }
  </Menu>
}
