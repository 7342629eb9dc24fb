import icons { Icon }
import ../editor
import ../playback { Tempo }
import ../rules/blocking
import ../rules/schedule { second }
import ../rules/turn { shape_of }
import ../words

const standby = 5 * second

pub view Transport() {
  <div class="transport">
    <button class="primary play" on.click={playback.toggle()}>
      if playback.is_playing {
        <Icon name={icons.pause}/>"Pause"
      } else {
        <Icon name={icons.play}/>"Play"
      }
    </button>
    <button
      class="ghost icon"
      aria-label="Back to the start"
      data-tip="Back to the start"
      on.click={playback.seek(0)}
    >
      <Icon name={icons.skip_back}/>
    </button>
    <span class="clock">{words.clock(playback.tick)}</span>
    <div class="segmented" role="group" aria-label="Playing speed">
      for tempo in Tempo.all {
        <button
          class="small"
          aria-pressed={tempo == playback.tempo}
          on.click={playback.set_tempo(tempo)}
        >
          {tempo.label}
        </button>
      }
    </div>
    <div class="lights"><CueLights/></div>
    <div class="counts"><Warnings/><Collisions/><Flags/></div>
  </div>
}

// These call the cues as a stage manager would, so that an operator can practice along.
view CueLights() {
  for call in editor.calls key call.number {
    (to_go, to_stop) = (call.cue.start - playback.tick, call.cue.end() - playback.tick)
    if to_go > standby or to_stop <= 0 { continue }
    <span class="badge cue-light" class.warning={to_go > 0} class.success={to_go <= 0}>
      "Q{call.number} {call.drive.name}: "
      if to_go > 0 {
        "stand by, {to_go.ceil_div(second)}"
      } else if to_stop <= shape_of(call.cue).fall {
        "slow down"
      } else {
        "go"
      }
    </span>
  }
}

// Each press goes on to the next flagged step.
view Flags() {
  live flags = blocking.flags(editor.blockings)

  fn show_next() {
    shown = (playback.tick, editor.selection.actor_position() else 0)
    flag = @flags.first_where(it => (it.tick, it.actor) > shown) else (@flags.first() else return)
    playback.pause()
    playback.seek(flag.tick)
    editor.select(:move(flag.actor, flag.move))
  }

  if @flags.is_empty() {
    <span class="flags status success">"No flagged steps"</span>
  } else {
    <button class="flags small" on.click={show_next()}>
      <Icon name={icons.triangle_alert}/>{@flags.size.with_noun("flagged step", "flagged steps")}
    </button>
  }
}

// Each press goes on to the beginning of the next collision.
view Collisions() {
  fn show_next() {
    // With no actor selected, one that begins at the playhead is still to come.
    shown = (playback.tick, editor.selection.actor_position().map(it => Int(it)) else -1)
    next = editor.collisions.first_where(it => (it.spell.start, Int(it.pair.actor)) > shown)
    collision = next else (editor.collisions.first() else return)
    (tick, actor) = (collision.spell.start, collision.pair.actor)
    move = editor.actors[actor].moves.cues.find_where(cue => cue.start <= tick <= cue.end())
    playback.pause()
    playback.seek(tick)
    editor.select(if move is some(position) { :move(actor, position) } else { :actor(actor) })
  }

  if editor.collisions.is_empty() { return }
  <button class="collisions small" on.click={show_next()}>
    <Icon name={icons.zap}/>{editor.collisions.size.with_noun("collision", "collisions")}
  </button>
}

// Each press goes on to the next spell that someone stands on a moving edge.
view Warnings() {
  fn show_next() {
    // With no actor selected, one that begins at the playhead is still to come.
    shown = (playback.tick, if editor.selection is :actor(actor) { Int(actor) } else { -1 })
    next = editor.warnings.first_where(it => (it.start, Int(it.actor)) > shown)
    warning = next else (editor.warnings.first() else return)
    playback.pause()
    playback.seek(warning.start)
    editor.select(:actor(warning.actor))
  }

  if editor.warnings.is_empty() { return }
  <button
    class="warnings small"
    data-tip="Someone stands or holds on an edge that's over the limit"
    on.click={show_next()}
  >
    <Icon name={icons.footprints}/>
    {editor.warnings.size.with_noun("standing warning", "standing warnings")}
  </button>
}
