import icons { Icon }
import ../editor
import ../playback { Tempo }
import ../words

pub view Transport() {
  <div class="transport">
    <button class="primary play" on.click={playback.toggle()}>
      if playback.is_playing {
        <Icon name={icons.pause}/>"Pause"
      } else {
        <Icon name={icons.play}/>"Play"
      }
    </button>
    <button
      class="ghost icon"
      aria-label="Back to the start"
      data-tip="Back to the start"
      on.click={playback.seek(0)}
    >
      <Icon name={icons.skip_back}/>
    </button>
    <span class="clock">{words.clock(playback.tick)}</span>
    <span class="muted wide-only">"of {words.clock(editor.length)}"</span>
    <div class="segmented" role="group" aria-label="Playing speed">
      for tempo in Tempo.all {
        <button
          class="small"
          aria-pressed={tempo == playback.tempo}
          on.click={playback.set_tempo(tempo)}
        >
          {tempo.label}
        </button>
      }
    </div>
  </div>
}
