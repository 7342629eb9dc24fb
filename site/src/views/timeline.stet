// A lane for each floor and each actor, and one for the doorways.
import icons { Icon }
import ../editor
import ../playback
import ../rules/blocking { Blocking }
import ../rules/contacts { Spell }
import ../rules/pace
import ../rules/revolve { Drive }
import ../rules/schedule { second, tenth }
import ../words
import ./blocks { MoveBlock, TurnBlock, percent }

pub view Timeline() {
  <div class="timeline">
    <div class="lanes">
      <Ruler/>
      for drive in Drive.all { <FloorLane drive={drive}/> }
      for actor, blocking in editor.blockings key actor {
        <ActorLane actor={actor} blocking={blocking}/>
      }
      <DoorwayLane/>
      <div class="over-tracks">
        <div class="playhead" style.left="{percent(playback.tick)}%"></div>
      </div>
    </div>
  </div>
}

view Ruler() {
  live gap = [5, 10, 30].first_where(seconds => editor.length <= 12 * seconds * second) else 60

  <div class="lane ruler">
    <div class="heading"></div>
    <div class="track">
      for i in 0..editor.length.ceil_div(@gap * second) {
        seconds = i * @gap
        <span style.left="{percent(seconds * second)}%">
          "{seconds / 60}:{(seconds % 60).zero_pad(2)}"
        </span>
      }
      <input
        type="range"
        aria-label="Time"
        aria-valuetext={words.clock(playback.tick)}
        min="0"
        max={editor.length}
        step={tenth}
        value={Int(playback.tick)}
        on.input={playback.seek(value)}
      />
    </div>
  </div>
}

view FloorLane(drive: Drive) {
  <div class="lane {drive.name}">
    <div class="heading">
      <strong class="name">{drive.label}</strong>
      <span class="reading">{words.angle(editor.revolve.angle(drive.floor, playback.tick))}</span>
      <AddButton
        aria-label="Add a turn of the {drive.name}"
        on.click={editor.apply(:add_turn(drive))}
      >
        "Turn"
      </AddButton>
    </div>
    <div class="track">
      calls = editor.calls.filter(it => it.drive == drive)
      for call in calls key editor.keys.at(:turn(drive, call.position)) {
        <TurnBlock call={call}/>
      }
    </div>
  </div>
}

view ActorLane(actor: Size, blocking: Blocking) {
  name = blocking.actor.name

  <div class="lane actor" data-name={name} style.color={blocking.actor.costume.color}>
    <div class="heading">
      <button
        class="plain name"
        aria-label="Edit {name}"
        aria-pressed={editor.selection == :actor(actor)}
        on.click={editor.select(:actor(actor))}
      >
        {name}
      </button>
      <span class="reading">
        {words.speed(pace.velocity_on(blocking.route, playback.tick).length())}
      </span>
      <AddButton
        aria-label="Add a hold for {name}"
        data-tip="Walk against the floor, and so look still"
        on.click={editor.apply(:add_hold(actor))}
      >
        "Hold"
      </AddButton>
      <AddButton aria-label="Add a walk for {name}" on.click={editor.apply(:add_walk(actor))}>
        "Walk"
      </AddButton>
    </div>
    <div class="track">
      for move in 0..blocking.stretches.size key editor.keys.at(:move(actor, move)) {
        <MoveBlock actor={actor} move={move} blocking={blocking}/>
      }
      <CollisionMarks actor={actor}/>
      for i, crossing in blocking.crossings key i {
        <span
          class="step"
          class.flagged={crossing.is_flagged}
          style.left="{percent(crossing.tick)}%"
        >
          if crossing.is_flagged { "!" }
        </span>
      }
    </div>
  </div>
}

view CollisionMarks(actor: Size) {
  spells = editor.collisions.filter(it => it.pair.has(:actor(actor))).map(it => it.spell)

  if spells.is_empty() { return }

  <svg
    class="collision-marks"
    viewBox="0 -1 {editor.length} 2"
    preserveAspectRatio="none"
    aria-hidden="true"
  >
    <path d={strokes(spells, editor.length)}/>
  </svg>
}

// There can be thousands, so those that are too close to tell apart share a stroke.
fn strokes(spells: [Spell], length: Int) -> Text {
  var spans = List<(Int, Int)>()
  for spell in spells {
    end = spell.end else length
    if edit spans.last() is some(span) and spell.start <= span.1 + length / 500 {
      span.1 = max(span.1, end)
    } else {
      spans.push((spell.start, end))
    }
  }

  spans.map(((start, end)) => "M{start} 0H{end}").join("")
}

expect strokes(
  [(0, 90), (10, 20), (96, 100), (107, 110)].map(((start, end)) => Spell { start, end }),
  3000,
) == "M0 0H100M107 0H110"

view DoorwayLane() {
  <div class="lane doorways">
    <div class="heading"><strong class="name">"Doorways in line"</strong></div>
    <div class="track">
      for i, line_up in editor.line_ups key i {
        label = "{words.pair(line_up, editor.scenery)} at {words.clock(line_up.best)}"
        <button
          class="plain window"
          class.with-audience={line_up.other is none}
          aria-label={label}
          data-tip={label}
          style.left="{percent(line_up.opens)}%"
          style.width="{percent((line_up.closes else editor.length) - line_up.opens)}%"
          on.click={playback.seek(line_up.best)}
        ></button>
      }
    </div>
  </div>
}

view AddButton(children: view(), ...button) {
  <button class="ghost small add" ...><Icon name={icons.plus}/>children()</button>
}
