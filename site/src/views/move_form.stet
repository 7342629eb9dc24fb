import widgets/toasts
import ../editor
import ../rules/blocking { Blocking }
import ../rules/changes { Timing }
import ../rules/contacts { Contact }
import ../rules/pace { Gait, Stretch }
import ../rules/retiming
import ../rules/revolve { Floor }
import ../rules/route { Move }
import ../words
import ./fields { Heading, MeansContactField, SpotFields, TimingFields }

pub view MoveForm(actor: Size, blocking: Blocking, move: Size) {
  cue = blocking.actor.moves.cues.get(move) else return
  verb = if cue.what.mark is none { "holds" } else { "walks" }
  collisions = editor.collisions.filter(it => it.spoils(actor, cue))

  <Heading title="{blocking.actor.name} {verb}"/>
  <div class="segmented whole" role="group" aria-label="Fixed to">
    for frame in [Floor.stage, Floor.disk, Floor.ring] {
      <button
        aria-label="Fix to {words.frame_name(frame)}"
        aria-pressed={frame == cue.what.frame}
        on.click={editor.apply(:set_frame(frame))}
      >
        {frame_label(frame)}
      </button>
    }
  </div>
  <p class="note">{explanation(cue.what)}</p>
  <TimingFields timing={Timing(cue)}/>
  if cue.what.mark is some(mark) {
    <SpotFields spot={mark}/>
    <MeansContactField is_ticked={cue.what.means_contact}/>
  }
  <Demand stretches={blocking.stretches[move]}/>
  for i, crossing in blocking.crossings_in(move).filter(it => it.is_flagged) key i {
    <p class="note danger">
      "At {words.clock(crossing.landing())}, the step onto the {crossing.onto().name} is over an edge moving at {words.edge_speed(crossing.speed)}."
    </p>
  }
  if not collisions.is_empty() { <Collisions actor={actor} collisions={collisions}/> }

  is_flagged = blocking.crossings_in(move).any(it => it.is_flagged)

  if cue.what.mark is not none and (is_flagged or not collisions.is_empty()) {
    <button class="whole" on.click={retime(actor, move)}>"Find a clear start"</button>
  }
}

// A long hold can have thousands, so they scroll.
view Collisions(actor: Size, collisions: [Contact]) {
  <div class="whole move-collisions">
    for i, collision in collisions key i row_height 22 {
      other = words.party(collision.pair.opposite(actor), editor.actors, editor.scenery)
      until = collision.spell.end.map(it => words.clock(it)) else "the end"
      <p class="note danger">
        "Collides with {other} from {words.clock(collision.spell.start)} until {until}."
      </p>
    }
  </div>
}

fn retime(actor: Size, move: Size) {
  blocking = editor.blockings[actor]
  start = retiming.clear_start(editor.blockings, editor.scenery, actor, move)
    else return toasts.show(
      "No free start was found within a minute of this one. Try a slower turn, or another path.",
      kind: :warning,
    )
  editor.apply(:set_timing(Timing { ..Timing(blocking.actor.moves.cues[move]), start }))
  toasts.show("{blocking.actor.name} now sets off at {words.clock(start)}.", kind: :success)
}

view Demand(stretches: [Stretch]) {
  hardest = stretches.max_by(it => it.top_speed.sort_key()) else return
  gait = Gait.at(hardest.top_speed)

  <p class="note result" class.warning={gait is :run | :impossible}>
    if gait == :still {
      "No walking is needed."
    } else {
      "{gait.label}: up to {words.speed(hardest.top_speed)}, on the {hardest.floor.name}."
    }
  </p>
}

table frame_label(frame: Floor) -> Str {
  :stage => "Audience's view"
  :disk  => "Disk"
  :ring  => "Ring"
}

fn explanation(move: Move) -> Text {
  match (move.mark, move.frame) {
    (none, :stage) => "They walk against the floor, and seem to stay in one place."
    (none, floor) => "They keep level with one part of the {floor.name}."
    (_, :stage) => "It looks straight. Drag the ✕ to where it should end."
    (_, floor) => "It's straight on the {floor.name}, which carries the ✕ where it ends."
  }
}
