import icons { Icon }
import ../editor
import ../playback { Tempo }
import ../rules/schedule { second }
import ../rules/turn { shape_of }
import ../words
import ./counts { Counts }

const standby = 5 * second

pub view Transport() {
  <div class="transport">
    <button class="primary play" on.click={playback.toggle()}>
      if playback.is_playing {
        <Icon name={icons.pause}/>"Pause"
      } else {
        <Icon name={icons.play}/>"Play"
      }
    </button>
    <button
      class="ghost icon"
      aria-label="Back to the start"
      data-tip="Back to the start"
      on.click={playback.seek(0)}
    >
      <Icon name={icons.skip_back}/>
    </button>
    <span class="clock">{words.clock(playback.tick)}</span>
    <div class="segmented" role="group" aria-label="Playing speed">
      for tempo in Tempo.all {
        <button
          class="small"
          aria-pressed={tempo == playback.tempo}
          on.click={playback.set_tempo(tempo)}
        >
          {tempo.label}
        </button>
      }
    </div>
    <div class="lights"><CueLights/></div>
    <Counts/>
  </div>
}

// These call the cues as a stage manager would, so that an operator can practice along.
view CueLights() {
  for call in editor.calls key call.number {
    (to_go, to_stop) = (call.cue.start - playback.tick, call.cue.end() - playback.tick)
    if to_go > standby or to_stop <= 0 { continue }
    <span class="badge cue-light" class.warning={to_go > 0} class.success={to_go <= 0}>
      "Q{call.number} {call.drive.name}: "
      if to_go > 0 {
        "stand by, {to_go.ceil_div(second)}"
      } else if to_stop <= shape_of(call.cue).fall {
        "slow down"
      } else {
        "go"
      }
    </span>
  }
}
